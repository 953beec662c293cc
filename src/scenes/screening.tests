// What a screened batch leaves: its record, its files and its place in the list.
import server/scenarios { Reply, move_clock }
import ./helpers {
  ann, batch_file, bo, download, is_repeat_of, post_batch, post_file, power_cycle, record_of,
  returned, set_limit, summary_rows, used, with_limits, with_server,
}

with scenarios

test "a batch is screened, and its record and files outlast a power failure" {
  with_server(() => {
    _ = set_limit("A", 100)
    file = batch_file(7, [("A", 70), ("B", 5), ("A", 80), ("A", 30)])
    batch = post_file(file)
    expect batch.status() == 201
    expect batch.text_at("client") == "ACME" and batch.int_at("number") == 7
    expect batch.text_at("operator") == "ann"
    expect batch.json_at("totals")
      == `{"accepted_count":2,"accepted_cents":100,"rejected_count":2,"rejected_cents":85}`

    power_cycle()
    expect used("A") == 100
    expect record_of(batch).body == batch.body
    expect download(batch, "original").body == file
    expect returned(batch) == ["I1 AC01", "I2 AM14"]
    expect download(batch, "return").contains("ACME-00000007-return.txt")
    expect ann().get("/batches/nothing/return").status() == 404
  })
}

test "a record says who first sent the batch, and when" {
  with_server(() => {
    file = batch_file(1, [])
    move_clock(50h)
    batch = post_file(file, by: bo())
    expect batch.text_at("operator") == "bo"
    expect batch.text_at("screened_at").starts_with("2027-03-03T11:00:0")

    move_clock(1h)
    expect is_repeat_of(post_file(file), batch)
    expect post_batch(2, []).text_at("operator") == "ann"
  })
}

test "the summary has each account's totals, as they were when the batch was screened" {
  with_server(() => {
    _ = set_limit("B", 100)
    _ = set_limit("007", 50)
    _ = post_batch(1, [("B", 15)])
    batch = post_batch(2, [("B", 70), ("C", 5), ("B", 80), ("007", 9), ("B", 10)])
    _ = set_limit("B", 500)
    _ = post_batch(3, [("B", 1)])

    expect download(batch, "summary").header("content-type") == "text/csv; charset=utf-8"
    expect summary_rows(batch) == ["'007,1,9,0,0,50,0,41", "B,2,80,1,80,100,15,5", "C,0,0,1,5,,,"]
    expect ann().get("/batches/nothing/summary").status() == 404
  })
}

test "the summary keeps a spreadsheet from taking an account for a date, a number or a formula" {
  account = each("MAR-1", "1-MAR", "SEPT2", "1-2", "007", "1E5", "TRUE", "-A")
  with_server(() => {
    expect summary_rows(post_batch(1, [(account, 5)])) == ["'{account},0,0,1,5,,,"]
  })
}

test "a batch with no items has downloads that are named for it, and a summary with no rows" {
  with_limits(() => {
    batch = post_batch(7, [])
    expect batch.status() == 201 and summary_rows(batch).is_empty()
    for (part, name) in [
      ("original", "ACME-00000007.txt"),
      ("summary", "ACME-00000007-summary.csv"),
    ] {
      expect download(batch, part).header("content-disposition").contains("filename=\"{name}\"")
    }
  })
}

fn numbers_in(page: Reply) -> List<Int> {
  List.filled_by(page.int_at("batches.size"), index => page.int_at("batches.{index}.number"))
}

test "batches are listed in pages, newest first" {
  with_server(() => {
    for number in [5, 9, 7] { _ = post_batch(number, []) }
    first = ann().get("/batches?limit=2")
    expect numbers_in(first) == [7, 9]
    second = ann().get("/batches?limit=2&from={first.text_at("next")}")
    expect numbers_in(second) == [5]
    expect second.json_at("next") == "null"
  })
}

test "the batches that have a status are listed in pages, newest first" {
  with_server(() => {
    for number in [5, 9, 7] { _ = post_batch(number, []) }
    move_clock(168h)
    for number in [1, 2] { _ = post_batch(number, []) }

    first = ann().get("/batches?status=expired&limit=2")
    expect numbers_in(first) == [7, 9]
    second = ann().get("/batches?status=expired&limit=2&from={first.text_at("next")}")
    expect numbers_in(second) == [5]
    expect ann().get("/batches?status=held&limit=2").json_at("next") == "null"
    for unknown in ["sent", "HELD", ""] {
      expect ann().get("/batches?status={unknown}").status() == 400
    }
  })
}

test "a page has 50 batches, unless it's asked for 1 to 200" {
  with_limits(() => {
    for number in 1..=51 { _ = post_batch(number, []) }
    first = ann().get("/batches")
    expect numbers_in(first) == List.filled_by(50, index => 51 - index)
    second = ann().get("/batches?from={first.text_at("next")}")
    expect numbers_in(second) == [1] and second.json_at("next") == "null"

    expect numbers_in(ann().get("/batches?limit=200")) == List.filled_by(51, index => 51 - index)
    for limit in [0, 201] { expect ann().get("/batches?limit={limit}").status() == 400 }
  })
}
