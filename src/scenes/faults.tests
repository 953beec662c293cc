// Crashes, power losses, failed syncs and a full disk. A test that calls `simulate` runs many
// times, each with a fault at another step.
import server/scenarios { anonymous, move_clock, set_disk_fault }
import ./helpers {
  batch_count, batch_file, bo, close, corrected_file, download, five_invoices, is_conflict,
  is_hidden, is_repeat_of, next_file, post_file, post_with_key, release, returned, set_limit,
  status_of, two_invoices, used, with_limits, with_server, withdraw, wrong_file,
}

with scenarios

test "whatever fails, a batch is saved whole or not at all, and a retry applies it once" {
  set_time_limit(120s)
  with_server(() => {
    _ = set_limit("A", 100)
    _ = set_limit("B", 100)
    file = batch_file(1, [("A", 30), ("A", 80), ("B", 30)])
    first = simulate(() => post_file(file))
    was_applied = used("A") == 30
    expect (used("A"), used("B")) == if was_applied { (30, 30) } else { (0, 0) }
    if first.end is :status(201) { expect was_applied }

    retry = post_file(file)
    expect retry.status() == if was_applied { 200 } else { 201 }
    expect used("A") == 30 and used("B") == 30
    expect download(retry, "original").body == file and returned(retry) == ["I1 AM14"]
  })
}

test "whatever fails, a batch and its key are saved together" {
  set_time_limit(120s)
  with_limits(() => {
    first = simulate(() => post_with_key(wrong_file(), "k1"))
    was_saved = batch_count() == 1
    if first.end is :status(201) { expect was_saved }
    if was_saved { _ = withdraw(post_file(wrong_file())) }

    retry = post_with_key(wrong_file(), "k1")
    expect (retry.status(), used("A-1")) == if was_saved { (200, 0) } else { (201, 7_000) }
    expect batch_count() == 1
  })
}

test "whatever fails, a decision is saved whole or not at all, and a retry makes it once" {
  set_time_limit(120s)
  is_release = each(true, false)
  with_limits(() => {
    batch = post_file(five_invoices)
    move_clock(100h)
    first = simulate(() => if is_release { release(batch) } else { withdraw(batch) })
    was_saved = status_of(batch) != "held"
    if first.end is :status(200) { expect was_saved }
    is_freed = was_saved and not is_release
    expect (used("A-1"), used("B-2")) == if is_freed { (0, 0) } else { (10_000, 5_000) }

    retry = if is_release { release(batch, by: bo()) } else { withdraw(batch, by: bo()) }
    expect retry.text_at("decided_by") == if was_saved { "ann" } else { "bo" }
    move_clock(100h)
    expect (used("A-1"), used("B-2")) == if is_release { (10_000, 5_000) } else { (0, 0) }
  })
}

test "whatever fails, a closing that was answered is saved, and no debit is lost" {
  set_time_limit(120s)
  with_limits(() => {
    _ = post_file(two_invoices)
    first = simulate(() => close("A-1"))
    was_saved = is_hidden("A-1")
    if first.end is :status(204) { expect was_saved }
    expect close("A-1").status() == if was_saved { 404 } else { 204 }
    expect set_limit("A-1", 10_000).int_at("used_cents") == 7_000 and used("B-2") == 2_000
  })
}

test "on a full disk, a file that was already screened gets its record" {
  with_limits(() => {
    first = post_with_key(wrong_file(), "k1")
    set_disk_fault(:full)
    expect is_repeat_of(post_with_key(wrong_file(), "k1"), first)
    expect is_repeat_of(post_file(wrong_file()), first)
    expect is_conflict(post_file(corrected_file()), "number_used")
    expect is_conflict(post_with_key(next_file(), "k1"), "key_reused")

    // A new batch has to be saved, and so does a new key.
    expect post_with_key(next_file(), "k2").status() == 507 and used("A-1") == 7_000
    expect post_with_key(wrong_file(), "k2").status() == 507

    set_disk_fault(:ok)
    expect post_with_key(next_file(), "k2").status() == 201 and used("A-1") == 7_001
  })
}

test "on a full disk, a limit or a decision that was already saved can be repeated" {
  with_limits(() => {
    released = release(post_file(next_file()))
    withdrawn = withdraw(post_with_key(wrong_file(), "k1"))
    set_disk_fault(:full)
    expect set_limit("A-1", 10_000).status() == 200 and set_limit("A-1", 9_999).status() == 507
    expect is_repeat_of(release(released), released)
      and is_repeat_of(withdraw(withdrawn), withdrawn)
    expect is_repeat_of(post_with_key(wrong_file(), "k1"), withdrawn)
    expect post_file(wrong_file()).status() == 507
  })
}

test "on a full disk, an account stays open, a held batch expires, and /healthz doesn't show it" {
  with_limits(() => {
    batch = post_file(wrong_file())
    set_disk_fault(:full)
    for refusal in [close("A-1"), release(batch), withdraw(batch)] {
      expect refusal.status() == 507
    }

    expect anonymous().get("/healthz").status() == 200
    expect used("A-1") == 7_000 and status_of(batch) == "held"
    expect download(batch, "original").body == wrong_file()
    move_clock(168h)

    set_disk_fault(:ok)
    expect is_conflict(release(batch), "expired") and returned(post_file(next_file())).is_empty()
    expect close("A-1").status() == 204
  })
}
