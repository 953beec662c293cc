// Files that are sent again, with a key or without one.
import server/scenarios { move_clock, wait }
import ./helpers {
  ann, batch_count, batch_file, bo, call_with_keys, corrected_file, download, five_invoices,
  is_bad_file, is_conflict, is_repeat_of, listed, next_file, one_invoice, post_batch, post_file,
  post_with_key, power_cycle, returned, set_limit, used, with_key, with_limits, with_server,
  withdraw, wrong_file,
}

with scenarios

test "a batch is applied once, however often it's sent" {
  with_server(() => {
    _ = set_limit("A", 100)
    file = batch_file(1, [("A", 10)])
    first = post_file(file)
    expect is_repeat_of(post_file(file), first)
    expect is_conflict(post_batch(1, [("A", 11)]), "number_used")
    expect used("A") == 10

    // Each client has its own numbers.
    expect post_file(file.replace("ACME", "BOLT")).status() == 201
    expect used("A") == 20
  })
}

test "a withdrawal frees the batch's number, even for the very same file" {
  with_limits(() => {
    first = post_file(five_invoices)
    _ = withdraw(first)
    _ = set_limit("A-1", 18_000)
    second = post_file(five_invoices)
    expect second.status() == 201 and second.text_at("id") != first.text_at("id")
    expect returned(second) == ["INV-5 AC01"] and returned(first) == ["INV-2 AM14", "INV-5 AC01"]

    power_cycle()
    expect withdraw(first).status() == 200 and used("A-1") == 18_000
    expect is_repeat_of(post_file(five_invoices), second)
    expect is_conflict(post_batch(1, []), "number_used")
    expect listed("withdrawn") == [first.text_at("id")] and listed("held") == [second.text_at("id")]
    expect download(first, "original").body == five_invoices
  })
}

test "a late retry with its key doesn't bring back a withdrawn batch" {
  with_limits(() => {
    first = post_with_key(wrong_file(), "k1")
    withdrawn = withdraw(first)
    expect first.status() == 201 and withdrawn.text_at("status") == "withdrawn"

    power_cycle()
    expect is_repeat_of(post_with_key(wrong_file(), "k1"), withdrawn)
    expect used("A-1") == 0 and batch_count() == 1
    expect post_with_key(corrected_file(), "k2").status() == 201
    expect is_repeat_of(post_with_key(wrong_file(), "k1"), withdrawn) and used("A-1") == 700
  })
}

test "an operator's key is for one file, and another operator may use the same key" {
  with_limits(() => {
    expect post_with_key(wrong_file(), "k1").status() == 201
    expect is_conflict(post_with_key(next_file(), "k1"), "key_reused") and used("A-1") == 7_000
    expect is_conflict(post_with_key(corrected_file(), "k1"), "key_reused")
    expect post_with_key("nonsense", "k1").status() == 422
    expect post_with_key(next_file(), "k1", by: bo()).status() == 201 and used("A-1") == 7_001
    expect is_conflict(post_with_key(next_file(), "k1"), "key_reused")
  })
}

test "a refused upload uses up no key, and a withdrawn file is new under a new key or none" {
  with_limits(() => {
    refusal = post_with_key(wrong_file().replace("T00001", "T00002"), "k1")
    expect is_bad_file(refusal, "count_mismatch")
    first = post_with_key(wrong_file(), "k1")
    expect is_conflict(post_with_key(corrected_file(), "k2"), "number_used")
    _ = withdraw(first)
    second = post_with_key(wrong_file(), "k2")
    _ = withdraw(second)
    third = post_file(wrong_file())

    batches = [first, second, third]
    expect batches.all(batch => batch.status() == 201) and used("A-1") == 7_000
    expect Set.of(batches.map(batch => batch.text_at("id"))).size == 3
  })
}

test "a key is kept even if its upload was a repeat" {
  with_limits(() => {
    first = post_file(wrong_file())
    expect first.status() == 201 and is_repeat_of(post_with_key(wrong_file(), "k1"), first)
    withdrawn = withdraw(first)
    expect is_repeat_of(post_with_key(wrong_file(), "k1"), withdrawn) and used("A-1") == 0
  })
}

test "an upload's key lasts for good, may be long, and is compared only with uploads' keys" {
  key = each("k1", "k".repeat(20_000))
  with_limits(() => {
    withdrawn = withdraw(post_with_key(wrong_file(), key), by: with_key(ann(), key))
    expect withdrawn.status() == 200
    move_clock(1_000 * 24h)
    wait(1h)
    expect is_repeat_of(post_with_key(wrong_file(), key), withdrawn)
    expect post_with_key(wrong_file(), "{key}2").status() == 201
  })
}

test "an upload refuses a key that's empty or sent twice, as other writes do" {
  keys: List<Str> = each([""], ["k1", "k2"], ["k1", "k1"])
  with_limits(() => {
    refusal = call_with_keys("POST /batches", keys, next_file())
    expect refusal.status() == 400 and refusal.text_at("error") == "odd_key" and batch_count() == 0
    expect refusal.body == call_with_keys("DELETE /accounts/A-1", keys, "").body
  })
}

test "other line endings make another file, and a capital makes another key" {
  with_limits(() => {
    expect post_with_key(one_invoice, "k1").status() == 201
    other = one_invoice.replace("\n", "\r\n")
    expect is_conflict(post_with_key(other, "k1"), "key_reused")
    expect is_conflict(post_with_key(other, "K1"), "number_used")
    expect is_conflict(post_file(other), "number_used") and used("A-1") == 7_000
  })
}
