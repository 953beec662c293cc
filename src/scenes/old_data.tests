// Data that an earlier build saved.
import server/scenarios { move_clock, start }
import ../main
import ./helpers {
  ann, close, download, five_invoices, has_no_decision, is_conflict, is_hidden, is_repeat_of,
  listed, next_file, operators, post_batch, post_file, post_with_key, power_cycle, record_of,
  release, returned, set_limit, status_of, summary_rows, used, withdraw,
}

with scenarios

// What the last build without decisions saved, given `with_limits` and `five_invoices`.
const old_data = embed "../../test/old_data/"
const old_batch = "/batches/06647ab33791593264723b46e6c6a28f"
const old_batch_screened_at = Moment.from_ms(1_799_328_015_815)

// Starts the server on that data, an hour later.
fn with_old_data(scenario: fn()) {
  paths = old_data.map(((name, _)) => "data/{name}")
  files = List.filled_by(paths.size, index => (paths[index][..], old_data[index].1))
  scenarios.run(main.main, autostart: false, settings: [operators], files: files, () => {
    move_clock(old_batch_screened_at + 1h - Clock.now())
    start([])
    scenario()
  })
}

test "a batch from before decisions were recorded is released, and its debits end as before" {
  with_old_data(() => {
    batch = ann().get(old_batch)
    expect batch.text_at("status") == "released" and has_no_decision(batch)
    expect listed("released") == [batch.text_at("id")]
    expect release(batch).status() == 200 and record_of(batch).body == batch.body
    expect is_conflict(withdraw(batch), "released") and download(batch, "release").status() == 404
    expect is_repeat_of(post_file(five_invoices), batch)
    expect download(batch, "original").body == five_invoices
    expect returned(batch) == ["INV-2 AM14", "INV-5 AC01"]
    expect summary_rows(batch)
      == ["'A-1,2,10000,1,8000,10000,0,0", "'B-2,1,5000,0,0,5000,0,0", "'Z-9,0,0,1,100,,,"]

    move_clock(167h - 1m)
    expect used("A-1") == 10_000
    move_clock(1m)
    expect used("A-1") == 0 and status_of(batch) == "released"
  })
}

test "the accounts from before there were closings are open, and can be closed" {
  with_old_data(() => {
    expect close("A-1").status() == 204
    power_cycle()
    expect is_hidden("A-1") and used("B-2") == 5_000
    expect returned(post_batch(2, [("A-1", 0), ("B-2", 0)])) == ["I0 AC01"]
    expect set_limit("A-1", 10_000).int_at("used_cents") == 10_000
  })
}

test "a batch from before there were keys can be given one" {
  with_old_data(() => {
    expect is_repeat_of(post_with_key(five_invoices, "k1"), ann().get(old_batch))
    expect is_conflict(post_with_key(next_file(), "k1"), "key_reused")
  })
}
