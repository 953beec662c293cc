// Releasing a batch, withdrawing it, and letting it expire.
import server/scenarios { move_clock }
import ./helpers {
  ann, bo, download, five_invoices, has_no_decision, is_conflict, is_repeat_of, listed, one_invoice,
  post_batch, post_file, power_cycle, record_of, release, returned, set_limit, status_of, used,
  with_limits, with_server, withdraw,
}

with scenarios

test "a release is recorded once, and is final" {
  with_limits(() => {
    file = five_invoices.replace("\n", "\r\n")
    batch = post_file(file)
    move_clock(1h)
    released = release(batch, by: bo())
    expect released.status() == 200 and released.text_at("status") == "released"
    expect released.text_at("decided_by") == "bo" and released.is_time_near("decided_at", 0s)
    expect released.json_at("reason") == "null" and released.text_at("operator") == "ann"
    expect released.text_at("screened_at") == batch.text_at("screened_at")
    expect used("A-1") == 10_000 and used("B-2") == 5_000

    power_cycle()
    expect is_repeat_of(release(batch), released)
    expect is_conflict(withdraw(batch), "released") and used("A-1") == 10_000
    expect is_repeat_of(post_file(file), released)
    expect is_conflict(post_batch(1, []), "number_used")
    expect ann().post("/batches/nothing/release", "").status() == 404
  })
}

test "a released batch has a release file, with plain line endings, which never changes" {
  expected = """
    HACME      00000001
    DINV-1           A-1                 000000007000
    DINV-3           B-2                 000000005000
    DINV-4           A-1                 000000003000
    T00003000000000000015000

    """

  start_of_file = each("", "\u{feff}")
  with_limits(() => {
    batch = post_file(start_of_file + five_invoices.replace("\n", "\r\n"))
    expect is_conflict(download(batch, "release"), "not_released")

    // INV-2 would fit now, but nothing is screened again.
    _ = set_limit("A-1", 50_000)
    _ = release(batch)
    expect download(batch, "release").body == expected
    expect download(batch, "release").contains("ACME-00000001-release.txt")

    power_cycle()
    move_clock(1_000h)
    expect download(batch, "release").body == expected
    expect ann().get("/batches/nothing/release").status() == 404
  })
}

test "a batch with nothing accepted can be released" {
  with_limits(() => {
    batch = post_batch(7, [("Z-9", 100)])
    expect release(batch).status() == 200
    expect download(batch, "release").body == "HACME      00000007\nT00000000000000000000000\n"
  })
}

test "a released batch's debits count until 168 hours after the release" {
  with_limits(() => {
    batch = post_file(five_invoices)
    move_clock(100h)
    released = release(batch)

    // These are hours 168 and 200, and a minute before hour 268.
    for number, step in [68h, 32h, 68h - 1m] {
      move_clock(step)
      expect used("A-1") == 10_000
      expect returned(post_batch(2 + number, [("A-1", 1)])) == ["I0 AM14"]
      expect is_conflict(set_limit("A-1", 9_999), "limit_too_low")
      expect is_repeat_of(release(batch), released)
    }

    move_clock(1m)
    expect used("A-1") == 0 and status_of(batch) == "released"
  })
}

test "a release moves only its own batch's debit, though another has the same time" {
  with_limits(() => {
    _ = post_batch(0, [("A-1", 0)])
    move_clock(-1h)
    first = post_batch(1, [("A-1", 6_000)])
    _ = post_batch(2, [("A-1", 3_000)])
    move_clock(101h)
    expect release(first).status() == 200 and used("A-1") == 9_000
    move_clock(68h)
    expect used("A-1") == 6_000
  })
}

test "a withdrawal ends its own batch's debits, and changes nothing else" {
  with_limits(() => {
    // An account's time stands still while the clock is behind it, so these three share a moment.
    _ = post_batch(0, [("A-1", 0)])
    move_clock(-1h)
    first = post_batch(1, [("A-1", 6_000)])
    second = post_batch(2, [("A-1", 3_000)])
    third = post_batch(3, [("A-1", 5_000)])
    summary = download(first, "summary").body
    expect withdraw(first, "").status() == 400 and used("A-1") == 9_000

    move_clock(30m)
    withdrawn = withdraw(first, by: bo())
    expect withdrawn.status() == 200 and withdrawn.text_at("status") == "withdrawn"
    expect withdrawn.text_at("decided_by") == "bo" and withdrawn.is_time_near("decided_at", 0s)
    expect withdrawn.text_at("reason") == "wrong file" and withdrawn.text_at("operator") == "ann"
    expect used("A-1") == 3_000

    power_cycle()
    expect is_repeat_of(withdraw(first, "another reason"), withdrawn) and used("A-1") == 3_000
    expect is_conflict(release(first), "withdrawn")
    expect is_conflict(download(first, "release"), "not_released")
    expect status_of(second) == "held" and returned(third) == ["I0 AM14"]
    expect download(first, "summary").body == summary and summary.contains(`"6000"`)
    expect is_conflict(set_limit("A-1", 2_999), "limit_too_low")
    expect set_limit("A-1", 3_000).status() == 200
  })
}

test "a withdrawal needs a batch, and a reason of 1 to 200 characters" {
  with_server(() => {
    batch = post_batch(1, [])
    for body in ["", `{}`, `{"reason":null}`, `{"reason":5}`, "wrong file"] {
      expect ann().post("/batches/{batch.text_at("id")}/withdraw", body).status() == 400
    }

    expect withdraw(batch, "x".repeat(201)).status() == 400 and status_of(batch) == "held"
    expect withdraw(batch, "é".repeat(200)).text_at("reason") == "é".repeat(200)
    expect ann().post("/batches/nothing/withdraw", `{"reason":"x"}`).status() == 404
  })
}

test "a space is a reason, and an empty one gets 400 whatever the batch's status" {
  with_limits(() => {
    first = post_file(one_invoice)
    expect withdraw(first, " ").status() == 200 and record_of(first).text_at("reason") == " "
    expect withdraw(first, "").status() == 400

    second = post_file(one_invoice)
    expect release(second).status() == 200
    expect withdraw(second, "").status() == 400 and is_conflict(withdraw(second, "x"), "released")
  })
}

test "a batch that's still held after 168 hours has expired" {
  with_limits(() => {
    batch = post_file(five_invoices)
    expect batch.text_at("status") == "held" and has_no_decision(batch)
    move_clock(168h - 1m)
    expect status_of(batch) == "held" and used("A-1") == 10_000
    expect listed("held") == [batch.text_at("id")] and listed("expired").is_empty()

    move_clock(1m)
    expect status_of(batch) == "expired" and has_no_decision(record_of(batch)) and used("A-1") == 0
    expect listed("expired") == [batch.text_at("id")] and listed("held").is_empty()
    expect is_conflict(release(batch), "expired")
    expect is_conflict(download(batch, "release"), "not_released")
    expect is_repeat_of(post_file(five_invoices), record_of(batch))

    expect returned(post_batch(2, [("A-1", 4_000)])).is_empty()
    expect withdraw(batch).text_at("status") == "withdrawn" and used("A-1") == 4_000
  })
}
