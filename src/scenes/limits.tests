// An account's limit, and the seven days that it covers.
import server/scenarios { move_clock }
import ./helpers { ann, is_conflict, is_hidden, post_batch, returned, set_limit, used, with_server }

with scenarios

test "an operator sets an account's limit" {
  with_server(() => {
    expect set_limit("A-1", 500).int_at("limit_cents") == 500
    expect set_limit("A-1", 300).status() == 200
    expect ann().get("/accounts/A-1").int_at("available_cents") == 300
    expect is_hidden("A-2")
    expect set_limit("A-1", -1).status() == 400
    expect set_limit("a-1", 500).status() == 400
    expect set_limit("A".repeat(21), 500).status() == 400
  })
}

test "earlier batches count for seven days" {
  with_server(() => {
    _ = set_limit("A", 100)
    expect returned(post_batch(1, [("A", 60)])).is_empty()
    move_clock(167h + 59m)
    expect returned(post_batch(2, [("A", 41), ("A", 40)])) == ["I0 AM14"]
    expect is_conflict(set_limit("A", 99), "limit_too_low")
    move_clock(1m)
    expect used("A") == 40
    expect set_limit("A", 99).int_at("available_cents") == 59
    expect returned(post_batch(3, [("A", 60), ("A", 59)])) == ["I0 AM14"]
  })
}

test "setting a limit again, or raising it, keeps the week's debits" {
  with_server(() => {
    _ = set_limit("A", 100)
    _ = post_batch(1, [("A", 100)])
    expect set_limit("A", 100).int_at("used_cents") == 100
    expect returned(post_batch(2, [("A", 1)])) == ["I0 AM14"]
    expect set_limit("A", 110).int_at("used_cents") == 100
    expect returned(post_batch(3, [("A", 11), ("A", 10)])) == ["I0 AM14"]
  })
}
