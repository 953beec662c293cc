// A clock that's wrong, in either direction.
import server/scenarios { move_clock }
import ./helpers {
  close, is_conflict, post_batch, post_file, release, returned, set_limit, status_of, two_invoices,
  used, with_limits, with_server, withdraw,
}

with scenarios

test "a limit that's set while the clock is a year ahead frees nothing, and holds nothing up" {
  limit = each(100, 120)
  with_server(() => {
    _ = set_limit("A", 110)
    _ = post_batch(1, [("A", 90)])
    move_clock(365 * 24h)
    expect set_limit("A", limit).status() == 200
    move_clock(-365 * 24h)
    expect returned(post_batch(2, [("A", 100), ("A", 10)])) == ["I0 AM14"]
    expect used("A") == 100
    move_clock(168h)
    expect used("A") == 0
  })
}

test "an account that's closed and opened while the clock is a year ahead keeps its debits" {
  with_limits(() => {
    _ = post_file(two_invoices)
    move_clock(365 * 24h)
    _ = close("A-1")
    expect returned(post_batch(2, [("A-1", 1)])) == ["I0 AC01"]
    expect set_limit("A-1", 10_000).status() == 200
    move_clock(-365 * 24h)
    expect used("A-1") == 7_000
    move_clock(168h)
    expect used("A-1") == 0
  })
}

// README.md warns of the next three. The service can't tell a jump from time that has passed.
test "a batch that's screened while the clock is ahead ends debits early, and its own end late" {
  with_server(() => {
    _ = set_limit("A", 100)
    _ = post_batch(1, [("A", 100)])
    move_clock(365 * 24h)
    expect returned(post_batch(2, [("A", 60)])).is_empty()
    move_clock(-365 * 24h)
    expect returned(post_batch(3, [("A", 41), ("A", 40)])) == ["I0 AM14"]
    move_clock(371 * 24h)
    expect used("A") == 100
    move_clock(24h)
    expect used("A") == 0
  })
}

// Putting a slow clock right is a jump forward too.
test "a slow clock that's put right lets an idle account's limit be released twice" {
  with_limits(() => {
    move_clock(30 * 24h)
    for number, step in [-200h, 200h] {
      move_clock(step)
      released = release(post_batch(number, [("A-1", 10_000)]))
      expect released.status() == 200 and released.int_at("totals.accepted_cents") == 10_000
    }
  })
}

test "a batch that's screened on a slow clock can count once it has expired, until it's withdrawn" {
  with_limits(() => {
    _ = post_batch(2, [("A-1", 1)])
    move_clock(-200h)
    batch = post_batch(3, [("A-1", 9_999)])
    expect returned(batch).is_empty()
    move_clock(200h)
    expect status_of(batch) == "expired" and used("A-1") == 10_000
    expect withdraw(batch).status() == 200 and used("A-1") == 1
  })
}

test "an upload goes through when the clock has just been set back past a debit's end" {
  with_server(() => {
    _ = set_limit("A", 100)
    _ = post_batch(1, [("A", 100)])
    move_clock(168h + 1s)
    _ = set_limit("B", 100)
    move_clock(-50s)
    batch = post_batch(2, [("A", 70)])
    expect batch.status() == 201
    expect returned(batch).is_empty()
  })
}

test "setting the clock back doesn't let a batch be released once its room has been used again" {
  with_limits(() => {
    first = post_batch(1, [("B-2", 5_000), ("A-1", 10_000)])
    move_clock(168h)
    second = post_batch(2, [("A-1", 10_000)])
    move_clock(-2h)
    expect is_conflict(release(first), "expired") and release(second).status() == 200
    expect withdraw(first).status() == 200 and used("A-1") == 10_000 and used("B-2") == 0
  })
}
