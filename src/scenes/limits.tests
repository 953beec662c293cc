// An account's limit, and the seven days that it covers.
import server/scenarios { move_clock }
import ./helpers {
  ann, is_conflict, is_hidden, one_invoice, post_batch, post_file, release, returned, set_limit,
  summary_rows, used, with_limits, with_server, withdraw,
}

with scenarios

test "an operator sets an account's limit" {
  with_server(() => {
    expect set_limit("A-1", 500).int_at("limit_cents") == 500
    expect set_limit("A-1", 300).status() == 200
    expect ann().get("/accounts/A-1").int_at("available_cents") == 300
    expect is_hidden("A-2")
    expect set_limit("A-1", -1).status() == 400
    expect set_limit("a-1", 500).status() == 400
    expect set_limit("A".repeat(21), 500).status() == 400
  })
}

test "earlier batches count for seven days" {
  with_server(() => {
    _ = set_limit("A", 100)
    expect returned(post_batch(1, [("A", 60)])).is_empty()
    move_clock(167h + 59m)
    expect returned(post_batch(2, [("A", 41), ("A", 40)])) == ["I0 AM14"]
    expect is_conflict(set_limit("A", 99), "limit_too_low")
    move_clock(1m)
    expect used("A") == 40
    expect set_limit("A", 99).int_at("available_cents") == 59
    expect returned(post_batch(3, [("A", 60), ("A", 59)])) == ["I0 AM14"]
  })
}

test "setting a limit again, or raising it, keeps the week's debits" {
  with_server(() => {
    _ = set_limit("A", 100)
    _ = post_batch(1, [("A", 100)])
    expect set_limit("A", 100).int_at("used_cents") == 100
    expect returned(post_batch(2, [("A", 1)])) == ["I0 AM14"]
    expect set_limit("A", 110).int_at("used_cents") == 100
    expect returned(post_batch(3, [("A", 11), ("A", 10)])) == ["I0 AM14"]
  })
}

test "a limit may be 0, which lets only zero cents through, and may have up to 18 digits" {
  file = """
    HACME      00000001
    DINV-1           A-1                 000000000000
    DINV-2           A-1                 000000000001
    T00002000000000000000001

    """

  largest = 999_999_999_999_999_999
  with_limits(() => {
    _ = set_limit("A-1", 0)
    batch = post_file(file)
    expect returned(batch) == ["INV-2 AM14"] and summary_rows(batch) == ["'A-1,1,0,1,1,0,0,0"]
    expect set_limit("A-1", largest).status() == 200
    expect set_limit("A-1", largest + 1).status() == 400
    expect ann().get("/accounts/A-1").int_at("limit_cents") == largest
  })
}

test "a limit that's too low is told what has been used" {
  with_limits(() => {
    _ = withdraw(post_file(one_invoice))
    _ = release(post_file(one_invoice))
    refusal = set_limit("A-1", 6_999)
    expect is_conflict(refusal, "limit_too_low")
    expect refusal.text_at("message") == "the last seven days have used 7000 cents"
  })
}
