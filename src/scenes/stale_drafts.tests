// Changes that come while an upload's files are being stored, and make its drafts of the return and
// release files wrong.
import tasks
import server/scenarios { Reply, count_files_containing, move_clock, set_disk_fault, wait }
import ./helpers {
  batch_file, close, download, post_batch, post_file, power_cycle, release, returned, set_limit,
  used, with_limits, with_server, withdraw,
}

with scenarios

// Uploads a batch to a slow disk, and makes a change while its files are being stored.
fn post_during(file: Str, change: concurrent fn() -> Reply) -> Reply {
  set_disk_fault(:slow(1s))
  (batch, _) = tasks.all(
    () => post_file(file),
    () => {
      wait(100ms)
      change()
    },
  )

  set_disk_fault(:ok)
  batch
}

test "an upload goes through while its accounts are being opened, one after another" {
  with_server(() => {
    accounts = List.filled_by(100, index => "A{index}")
    set_disk_fault(:slow(500ms))
    (batch, _) = tasks.all(
      () => post_batch(1, accounts.map(account => (account[..], 1))),
      () => {
        for account in accounts { _ = set_limit(account, 1) }
      },
    )

    expect batch.status() == 201
    opened = batch.int_at("totals.accepted_count")
    expect returned(batch) == List.filled_by(100 - opened, index => "I{opened + index} AC01")
  })
}

test "an upload goes through while last week's debits are ending, one after another" {
  with_server(() => {
    _ = set_limit("A", 40)
    for number in 0..40 {
      _ = post_batch(number, [("A", 1)])
      move_clock(1s)
    }

    move_clock(168h - 41s)
    set_disk_fault(:slow(500ms))
    batch = post_batch(40, List.filled(40, ("A", 1)))
    expect batch.status() == 201
    freed = batch.int_at("totals.accepted_count")
    expect returned(batch) == List.filled_by(40 - freed, index => "I{freed + index} AM14")
  })
}

test "a debit that ends while an upload is being stored no longer counts against it" {
  with_server(() => {
    _ = set_limit("A", 100)
    _ = post_batch(1, [("A", 100)])
    move_clock(168h - 1s)
    set_disk_fault(:slow(2s))
    batch = post_batch(2, [("A", 70)])
    expect returned(batch).is_empty() and used("A") == 70
  })
}

// In these two, the draft that has gone stale is just as long as the right return file.
test "a debit that ends during an upload changes which item is returned" {
  with_server(() => {
    _ = set_limit("A", 100)
    _ = post_batch(1, [("A", 50)])
    move_clock(168h - 1s)
    set_disk_fault(:slow(2s))
    batch = post_batch(2, [("A", 70), ("A", 40)])
    expect returned(batch) == ["I1 AM14"] and used("A") == 70
  })
}

test "an account that's opened during an upload changes why its item is returned" {
  with_server(() => {
    batch = post_during(batch_file(1, [("A", 60)]), () => set_limit("A", 50))
    expect returned(batch) == ["I0 AM14"]
  })
}

test "a return file downloads in the same way if its draft went stale, and the draft isn't kept" {
  with_server(() => {
    _ = set_limit("A", 100)
    usual = download(post_batch(1, [("A", 50)]), "return")
    move_clock(168h - 1s)
    set_disk_fault(:slow(2s))
    batch = post_batch(2, [("A", 70), ("A", 40)])
    set_disk_fault(:ok)

    raced = download(batch, "return")
    expect raced.body.lines() == [
      "RACME      00000002",
      "XI1              A                   000000000040AM14",
      "T00001000000000000000040",
    ]
    expect raced.header("content-type") == usual.header("content-type")
    expect raced.header("content-disposition")
      == usual.header("content-disposition").replace("00000001", "00000002")
    expect count_files_containing("XI1 ") == 1 and count_files_containing("XI0 ") == 0
  })
}

test "a withdrawal during an upload changes which item is released" {
  with_limits(() => {
    first = post_batch(1, [("A-1", 5_000)])
    batch = post_during(batch_file(2, [("A-1", 7_000), ("A-1", 4_000)]), () => withdraw(first))
    _ = release(batch)
    power_cycle()
    expect returned(batch) == ["I1 AM14"] and used("A-1") == 7_000
    expect download(batch, "release").body == batch_file(2, [("A-1", 7_000)])
  })
}

test "an account that's closed while an upload is being stored is left out of its release file" {
  with_limits(() => {
    batch = post_during(batch_file(1, [("B-2", 2_000), ("A-1", 7_000)]), () => close("A-1"))
    _ = release(batch)
    expect returned(batch) == ["I1 AC01"]
    expect download(batch, "release").body == batch_file(1, [("B-2", 2_000)])
  })
}
