// Each test breaks a rule in `State.rules` on purpose. The routes never do, so nothing else would
// notice if a rule were weakened or removed.
import ./account { Account }

fn is_allowed(before: State, make_edit: fn(edit State)) -> Bool {
  var after = copy before, tx = saved_state.fake_tx("ann", Moment.epoch())
  make_edit(edit after)
  saved_state.run_rules(before, after, edit tx)
  tx.broken_rule is none
}

test "an account is never removed" {
  var before = State {}
  before.accounts.put("A", Account(100, Moment.epoch()))
  expect is_allowed(before, state => state.accounts.put("B", Account(100, Moment.epoch())))
  expect not is_allowed(before, state => state.accounts.remove("A"))
}

test "a screened batch never changes" {
  screened = Screened {
    header: Header { client: "ACME", number: 1 },
    operator: "ann",
    screened_at: Moment.epoch(),
    totals: Totals {},
    original: attachments.fake_file("original"),
    return_file: attachments.fake_file("returns"),
  }

  var before = State {}
  expect is_allowed(before, state => state.batches.put("1", screened))
  before.batches.put("1", screened)
  altered = Screened { ..screened, return_file: attachments.fake_file("other returns") }
  expect not is_allowed(before, state => state.batches.put("1", altered))
  expect not is_allowed(before, state => state.batches.remove("1"))
}

test "a batch's summary never changes" {
  var before = State {}
  expect is_allowed(before, state => state.summaries.put("1", []))
  before.summaries.put("1", [AccountSummary { account: "A", standing: none, totals: Totals {} }])
  expect not is_allowed(before, state => state.summaries.put("1", []))
  expect not is_allowed(before, state => state.summaries.remove("1"))
}
