// Who may use the service, and what a stranger can learn.
import server/scenarios { anonymous, as_user, checkpoint, count_files_containing }
import server/two_worlds
import ./helpers {
  ann, batch_file, close, post_batch, post_file, release, set_limit, token, with_server, withdraw,
}

with scenarios

test "only an operator can see or change anything" {
  with_server(() => {
    batch = post_batch(1, [])
    id = batch.text_at("id")
    for stranger in [anonymous(), anonymous().with_header("authorization", "Bearer a-guess")] {
      for path in [
        "/accounts/A",
        "/batches",
        "/batches/{id}",
        "/batches/{id}/original",
        "/batches/{id}/return",
        "/batches/{id}/release",
        "/batches/{id}/summary",
      ] {
        expect stranger.get(path).status() == 401
      }

      expect post_file(batch_file(2, []), by: stranger).status() == 401
      expect release(batch, by: stranger).status() == 401
      expect withdraw(batch, by: stranger).status() == 401
      expect stranger.put("/accounts/A", `{"limit_cents":5}`).status() == 401
      expect close("A", by: stranger).status() == 401
    }
  })
}

test "a stranger can't tell that a batch has been screened" {
  two_worlds.run(with_server, worlds => {
    _ = set_limit("A", 100)
    guesser = as_user("eve").with_header("authorization", "Bearer a-guess")
    _ = worlds.secretly(owner: ann(), outsiders: [anonymous(), guesser], () => post_batch(1, [
      ("A", 60),
      ("A", 60),
    ]))
  })
}

test "a token has to be exact, and is never logged or saved" {
  with_server(() => {
    since = checkpoint()
    for guess in ["ann", "ann:{token}", token[..token.size - 1], "{token}s", token.upper_ascii()] {
      guesser = anonymous().with_header("authorization", "Bearer {guess}")
      expect guesser.get("/batches").status() == 401
    }

    _ = set_limit("A", 100)
    _ = post_batch(1, [("A", 60)])
    expect post_file("nonsense").status() == 422
    expect since.places_reached("POST /batches") == [:log] and count_files_containing("ann") > 0
    expect since.places_reached(token).is_empty() and count_files_containing(token) == 0
  })
}
