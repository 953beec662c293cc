// Each test breaks a rule in `State.rules` on purpose. The routes never do, so nothing else would
// notice if a rule were weakened or removed. Of the rules that are only proved, a test can run just
// `keeps_debits`.

// Ann makes each change, at this time.
const now = Moment.from_seconds(1_800_000_000)

fn is_allowed(before: State, make_edit: fn(edit State)) -> Bool {
  var after = copy before, tx = saved_state.fake_tx("ann", now)
  make_edit(edit after)
  saved_state.run_rules(before, after, edit tx)
  tx.broken_rule is none
}

test "an account is never removed" {
  var before = State {}
  before.accounts.put("A", Account(100, Moment.epoch()))
  expect is_allowed(before, state => state.accounts.put("B", Account(100, Moment.epoch())))
  expect not is_allowed(before, state => state.accounts.remove("A"))
}

type Small = Int where 0 <= it <= 100

fn debited(cents: Small, time: Moment) -> Account {
  var account = Account(100, time)
  account.debit(cents)
  account
}

fn may_replace(was: Account, account: Account) -> Bool { keeps_debits(was, account, now) }

test "a debit stays on record for seven days" {
  recent = now - 168h + 1ms
  expect may_replace(debited(60, recent), debited(60, recent).at(now))
  expect not may_replace(debited(60, recent), Account(100, now))
  expect not may_replace(debited(60, recent), debited(59, recent))
  expect may_replace(debited(60, now - 168h), Account(100, now))
}

test "an account's time can't go back, or past the clock" {
  expect not may_replace(debited(60, now), debited(60, now).at(now + 168h))
  expect not may_replace(Account(100, now), Account(100, now - 1ms))
  expect may_replace(Account(100, now + 1h), Account(200, now + 1h))
}

fn record() -> Screened {
  Screened {
    header: Header { client: "ACME", number: 1 },
    operator: "ann",
    screened_at: now,
    totals: Totals {},
    original: attachments.fake_file("original"),
    return_file: :on_disk(attachments.fake_file("returns")),
    release_file: :on_disk(attachments.fake_file("release")),
    decision: :undecided,
  }
}

fn State.add_batch(edit self, screened: Screened) {
  @batches.put("1", screened)
  @summaries.put("1", [AccountSummary { account: "A", standing: none, totals: Totals {} }])
}

const signature = Signature { operator: "ann", time: now }
const withdrawal = Decision.withdrawn(signature, "wrong file")

fn may_decide(was: Screened, decision: Decision) -> Bool {
  var before = State {}
  before.add_batch(was)
  is_allowed(before, state => state.batches.put("1", Screened { ..was, decision }))
}

test "only a screened batch's decision changes" {
  var before = State {}
  expect is_allowed(before, state => state.add_batch(record()))
  before.add_batch(record())
  altered = Screened { ..record(), return_file: :on_disk(attachments.fake_file("other returns")) }
  expect not is_allowed(before, state => state.batches.put("1", altered))
  expect not is_allowed(before, state => state.batches.remove("1"))

  expect may_decide(record(), withdrawal)
  decided = Screened { ..altered, decision: withdrawal }
  expect not is_allowed(before, state => state.batches.put("1", decided))
}

test "a decision is final" {
  first = each(Decision.released(signature), withdrawal, Decision.released_by_hand)
  second = each(Decision.undecided, Decision.released(signature), withdrawal)
  expect may_decide(Screened { ..record(), decision: first }, second) == (first == second)
}

test "an expired batch is never released" {
  expect may_decide(Screened { ..record(), screened_at: now - 168h + 1ms }, :released(signature))
  expect not may_decide(Screened { ..record(), screened_at: now - 168h }, :released(signature))
  expect may_decide(Screened { ..record(), screened_at: now - 168h }, withdrawal)
}

test "a decision has its own operator and time" {
  wrong =
    each(Signature { ..signature, operator: "bo" }, Signature { ..signature, time: now - 1ms })
  expect not may_decide(record(), :withdrawn(wrong, "wrong file"))
  expect not may_decide(record(), :released(wrong))
  expect not may_decide(record(), :released_by_hand)
}

test "a batch's summary never changes" {
  var before = State {}
  before.add_batch(record())
  expect not is_allowed(before, state => state.summaries.put("1", []))
  expect not is_allowed(before, state => state.summaries.remove("1"))
}

test "a record has its own operator and time" {
  wrong = each(
    Screened { ..record(), operator: "bo" },
    Screened { ..record(), screened_at: now - 1ms },
    Screened { ..record(), screened_at: now + 1ms },
  )

  expect not is_allowed(State {}, state => state.add_batch(wrong))
}

test "a new batch is held, and has a release file" {
  wrong = each(
    Screened { ..record(), decision: :released_by_hand },
    Screened { ..record(), release_file: none },
  )

  expect not is_allowed(State {}, state => state.add_batch(wrong))
}

test "a record and its summary are saved together" {
  expect not is_allowed(State {}, state => state.batches.put("1", record()))
  expect not is_allowed(State {}, state => state.summaries.put("1", []))
}

const key: KeyHash = [1; 32]

test "an upload's key is never removed or changed" {
  var before = State {}
  before.add_batch(record())
  before.batches.put("2", Screened { ..record(), decision: withdrawal })
  before.upload_keys.put(("ann", key), "2")
  expect not is_allowed(before, state => state.upload_keys.put(("ann", key), "1"))
  expect not is_allowed(before, state => state.upload_keys.remove(("ann", key)))
}

test "a key is its operator's, and has a batch" {
  var before = State {}
  before.add_batch(record())
  expect is_allowed(before, state => state.upload_keys.put(("ann", key), "1"))
  expect not is_allowed(before, state => state.upload_keys.put(("bo", key), "1"))
  expect not is_allowed(before, state => state.upload_keys.put(("ann", key), "2"))
}
