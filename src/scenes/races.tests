// Requests that arrive together, in many orders.
import tasks
import server/scenarios { Reply, set_disk_fault, wait }
import ./helpers {
  batch_count, bo, close, download, five_invoices, is_conflict, is_hidden, is_repeat_of, next_file,
  post_batch, post_file, post_with_key, power_cycle, record_of, release, returned, set_limit, used,
  with_limits, with_server, withdraw, wrong_file,
}

with scenarios

// Makes two calls at once. `first` has a head start of `lead`, or `second` has if that's negative.
// Each test tries several leads, so that each of the two gets to be first.
fn race(
  lead: Duration,
  first: concurrent fn() -> Reply,
  second: concurrent fn() -> Reply,
) -> (Reply, Reply) {
  simulate(only: [], () => {
    tasks.all(
      () => {
        wait(max(-lead, 0ms))
        first()
      },
      () => {
        wait(max(lead, 0ms))
        second()
      },
    )
  })
}

test "batches that arrive together share a limit, and each return file tells the truth" {
  with_server(() => {
    _ = set_limit("A", 100)
    batches =
      simulate(only: [], () => tasks.map_index(3, i => post_batch(i, [("A", 60), ("A", 30)])))
    expect batches.map(batch => returned(batch).join(", ")).sorted()
      == ["", "I0 AM14, I1 AM14", "I0 AM14, I1 AM14"]
    expect batches.all(batch => batch.int_at("totals.rejected_count") == returned(batch).size)
    expect used("A") == 90
  })
}

// Each batch uses up one more account, and so changes what all of the others have to return.
test "many batches that arrive together are all screened, though each affects the rest" {
  with_server(() => {
    accounts = List.filled_by(12, index => "A{index}")
    for limit, account in accounts { _ = set_limit(account, limit) }
    debits = accounts.map(account => (account[..], 1))

    set_disk_fault(:slow(500ms))
    batches = tasks.map_index(12, max_tasks: 12, number => post_batch(number, debits))
    set_disk_fault(:ok)
    expect batches.map(batch => batch.status()) == List.filled(12, 201)

    power_cycle()
    expect batches.map(batch => returned(batch)).sorted_by(lines => lines.size)
      == List.filled_by(12, turn => List.filled_by(turn + 1, index => "I{index} AM14"))
  })
}

test "a file that's sent twice at once is applied once" {
  with_server(() => {
    _ = set_limit("A", 100)
    replies = simulate(only: [], () => tasks.map_index(2, _ => post_batch(1, [("A", 10)])))
    expect replies.map(reply => reply.status()).sorted() == [200, 201]
    expect used("A") == 10
  })
}

test "a withdrawn file that's sent again twice at once is applied once" {
  with_limits(() => {
    _ = withdraw(post_batch(1, [("A-1", 10)]))
    replies = simulate(only: [], () => tasks.map_index(2, _ => post_batch(1, [("A-1", 10)])))
    expect replies.map(reply => reply.status()).sorted() == [200, 201] and used("A-1") == 10
  })
}

test "a file that's sent ten times at once with one key makes one batch" {
  with_limits(() => {
    replies = simulate(only: [], () => {
      tasks.map_index(10, max_tasks: 10, _ => post_with_key(next_file(), "k2"))
    })

    expect replies.map(reply => reply.status()).sorted() == List.filled(9, 200) + [201]
    expect replies.all(reply => reply.text_at("id") == replies[0].text_at("id"))
    expect used("A-1") == 1
  })
}

test "of two files that race for one key, just one is screened" {
  files = [wrong_file(), next_file()]
  with_limits(() => {
    replies = simulate(only: [], () => tasks.map_index(2, i => post_with_key(files[i], "k1")))
    winner = if replies[0].status() == 201 { 0 } else { 1 }
    expect is_conflict(replies[1 - winner], "key_reused") and batch_count() == 1
    expect is_repeat_of(post_with_key(files[winner], "k1"), replies[winner])
  })
}

test "a repeat with a new key that races a withdrawal keeps the batch that it was answered with" {
  lead = each(0ms, 2ms, 100ms)
  with_limits(() => {
    first = post_file(wrong_file())
    (repeat, _) =
      race(lead, () => post_with_key(wrong_file(), "k1"), () => withdraw(first, by: bo()))
    is_new = repeat.text_at("id") != first.text_at("id")
    expect (repeat.status(), used("A-1")) == if is_new { (201, 7_000) } else { (200, 0) }
    expect is_repeat_of(post_with_key(wrong_file(), "k1"), record_of(repeat))
  })
}

test "a limit that's lowered during an upload is either refused or obeyed" {
  lead = each(0ms, 2ms, 100ms)
  with_server(() => {
    _ = set_limit("A", 100)
    (batch, lowered) = race(lead, () => post_batch(1, [("A", 60)]), () => set_limit("A", 50))
    if lowered.status() == 200 {
      expect used("A") == 0 and returned(batch) == ["I0 AM14"]
    } else {
      expect is_conflict(lowered, "limit_too_low")
      expect used("A") == 60 and returned(batch).is_empty()
    }
  })
}

test "a batch that races a closing is screened wholly before it or wholly after it" {
  lead = each(0ms, 2ms, 100ms)
  with_limits(() => {
    (batch, closed) =
      race(lead, () => post_batch(1, List.filled(1_000, ("A-1", 1))), () => close("A-1", by: bo()))
    expect batch.status() == 201 and closed.status() == 204 and is_hidden("A-1")
    accepted = batch.int_at("totals.accepted_count")
    expect accepted == 0 or accepted == 1_000
    expect returned(batch) == List.filled_by(1_000 - accepted, index => "I{index} AC01")
    expect set_limit("A-1", 10_000).int_at("used_cents") == accepted
  })
}

test "of two operators who close an account at once, one gets 404" {
  with_limits(() => {
    (anns, bos) =
      simulate(only: [], () => tasks.all(() => close("A-1"), () => close("A-1", by: bo())))
    expect [anns.status(), bos.status()].sorted() == [204, 404] and is_hidden("A-1")
  })
}

test "of a release and a withdrawal that race, just one wins" {
  lead = each(-5ms, 0ms, 5ms)
  with_limits(() => {
    batch = post_file(five_invoices)
    (released, withdrawn) = race(lead, () => release(batch), () => withdraw(batch, by: bo()))
    if released.status() == 200 {
      expect is_conflict(withdrawn, "released") and record_of(batch).body == released.body
      expect used("A-1") == 10_000 and download(batch, "release").status() == 200
    } else {
      expect is_conflict(released, "withdrawn") and record_of(batch).body == withdrawn.body
      expect used("A-1") == 0 and download(batch, "release").status() == 409
    }
  })
}
