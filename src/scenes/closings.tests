// Closing an account, and opening it again.
import server/scenarios { anonymous, move_clock }
import ./helpers {
  ann, bo, close, download, is_conflict, is_hidden, is_repeat_of, post_batch, post_file,
  power_cycle, record_of, release, returned, set_limit, status_of, summary_rows, two_invoices, used,
  with_limits, withdraw,
}

with scenarios

test "any operator can close an account, once, and that outlasts a power failure" {
  with_limits(() => {
    expect close("A-1", by: anonymous()).status() == 401
    expect ann().get("/accounts/A-1").int_at("limit_cents") == 10_000
    closed = close("A-1", by: bo())
    expect closed.status() == 204 and closed.body == ""
    expect is_hidden("A-1") and close("A-1").status() == 404

    power_cycle()
    expect is_hidden("A-1") and close("A-1").status() == 404
    for unknown in ["Z-9", "b-2", "B".repeat(21)] { expect close(unknown).status() == 404 }
    expect ann().get("/accounts/B-2").int_at("limit_cents") == 5_000
  })
}

test "every item for a closed account gets AC01, even one for zero cents" {
  file = """
    HACME      00000002
    DINV-1           A-1                 000000007000
    DINV-2           B-2                 000000002000
    DINV-3           A-1                 000000000000
    T00003000000000000009000

    """

  with_limits(() => {
    _ = close("A-1")
    batch = post_file(file)
    expect batch.status() == 201 and used("B-2") == 2_000 and is_hidden("A-1")
    expect summary_rows(batch) == ["'A-1,0,0,2,7000,,,", "'B-2,1,2000,0,0,5000,0,3000"]
    expect download(batch, "return").body.lines() == [
      "RACME      00000002",
      "XINV-1           A-1                 000000007000AC01",
      "XINV-3           A-1                 000000000000AC01",
      "T00002000000000000007000",
    ]
  })
}

test "a closing leaves an earlier batch as it was, and it can be withdrawn and sent again" {
  parts = ["original", "return", "summary"]
  with_limits(() => {
    batch = post_file(two_invoices)
    expect batch.int_at("totals.accepted_count") == 2
    files = parts.map(part => download(batch, part).body)
    expect close("A-1").status() == 204
    expect status_of(batch) == "held" and record_of(batch).body == batch.body
    expect parts.map(part => download(batch, part).body) == files

    expect withdraw(batch).status() == 200 and used("B-2") == 0 and is_hidden("A-1")
    again = post_file(two_invoices)
    expect again.status() == 201 and returned(again) == ["INV-1 AC01"]
  })
}

test "a batch from before a closing is released whole, and the account stays closed" {
  with_limits(() => {
    batch = post_file(two_invoices)
    _ = close("A-1")
    expect is_repeat_of(post_file(two_invoices), batch)
    expect release(batch).status() == 200 and download(batch, "release").body == two_invoices
    expect is_hidden("A-1") and returned(post_batch(2, [("A-1", 1)])) == ["I0 AC01"]
  })
}

test "setting a limit opens an account again, and what was rejected stays rejected" {
  with_limits(() => {
    _ = close("A-1")
    batch = post_file(two_invoices)
    expect returned(batch) == ["INV-1 AC01"]
    opened = set_limit("A-1", 3_000)
    expect opened.status() == 200 and opened.int_at("available_cents") == 3_000

    power_cycle()
    expect returned(post_batch(2, [("A-1", 3_000), ("A-1", 1)])) == ["I1 AM14"]
    expect returned(batch) == ["INV-1 AC01"]
  })
}

test "closing an account and opening it again doesn't let a week's limit be spent twice" {
  with_limits(() => {
    _ = release(post_file(two_invoices))
    _ = close("A-1")
    expect is_conflict(set_limit("A-1", 6_999), "limit_too_low") and is_hidden("A-1")
    expect set_limit("A-1", 10_000).int_at("used_cents") == 7_000
    expect returned(post_batch(2, [("A-1", 3_001), ("A-1", 3_000)])) == ["I0 AM14"]

    _ = close("A-1")
    move_clock(168h)
    expect set_limit("A-1", 1).int_at("available_cents") == 1 and not is_hidden("A-1")
  })
}

test "what was decided while an account was closed counts once it's opened again" {
  with_limits(() => {
    batches = [1_000, 2_000, 4_000].map(cents => post_batch(cents, [("A-1", cents)]))
    _ = close("A-1")
    move_clock(100h)
    expect release(batches[0]).status() == 200 and withdraw(batches[1]).status() == 200
    expect set_limit("A-1", 10_000).int_at("used_cents") == 5_000
    move_clock(68h)
    expect used("A-1") == 1_000
    move_clock(100h)
    expect used("A-1") == 0
  })
}
