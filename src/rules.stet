// What each rule in `State.rules` means, in the same groups. Each is about one change.
part of state

// The seven-day rule. With `debits_match_decision`, these make every change to an account a
// `window.is_step`, and window.stet shows that such steps keep every week within its limit.

fn accounts_stay(before: State, after: State) -> Bool {
  after.accounts.all_changes(before.accounts, (_, _, account) => account is not none)
}

// A debit stays on record for seven days. `debits_match_summaries` implies that for an account that
// stays, but through `window.is_step`, which no test can run. This shares nothing with it, and
// `keeps_debits` has tests, so a slip in `is_step` can't let a debit be lost.
spec fn debits_stay(before: State, after: State, id: Str, now: Moment) -> Bool {
  was = before.accounts.row(id) else return true
  after.accounts.row(id) is some(account) and keeps_debits(was, account, now)
}

// An account's time can't go back, or past the clock, and it ends only the debits that are 168
// hours old.
fn keeps_debits(was: Account, account: Account, now: Moment) -> Bool {
  was.as_of <= account.as_of <= max(was.as_of, now) and every time, cents in was.debits {
    account.as_of - time >= 168h or (account.debits.get(time) else 0) >= cents
  }
}

// An account is debited by just what the change's new summaries say was accepted for it. One that
// doesn't exist yet counts as having a limit of 0.
spec fn debits_match_summaries(before: State, after: State, id: Str, now: Moment) -> Bool {
  accepted = after.summaries.sum_change(before.summaries, rows => accepted_in_summary(rows, id))
  cents = accepted else return false
  account = after.accounts.row(id) else return cents == 0
  window.is_step(before.accounts.row(id) else Account(0, now), account, none, cents, now)
}

// A new summary has each of its debits as it was recorded, so that a decision can find it.
spec fn has_dated_debits(before: State, after: State, batch_id: Str) -> Bool {
  rows = after.summaries.row(batch_id) else return true
  before.summaries.row(batch_id) is not none or every id: Text {
    summary.is_dated(debit_in(rows, id), accepted_in_summary(rows, id), after.accounts.row(id))
  }
}

// Repeats

fn keys_stay(before: State, after: State) -> Bool {
  after.upload_keys.all_old_rows(before.upload_keys, _ => false)
}

fn are_own_keys(before: State, after: State, tx: Tx) -> Bool {
  after.upload_keys.all_changes(before.upload_keys, (key, _, batch_id) => {
    key.0 == tx.user_id and after.batches.has(batch_id else return true)
  })
}

// Records

fn batches_stay(before: State, after: State) -> Bool {
  records_stay = after.batches.all_changes(before.batches, (_, old_batch, new_batch) => {
    was = old_batch else return true
    new_batch is some(screened) and screened == Screened { ..was, decision: screened.decision }
  })

  records_stay and after.summaries.all_old_rows(before.summaries, _ => false)
}

// A new record, or a decision on one, has the operator and the time of its change.
fn is_attributed(before: State, after: State, tx: Tx) -> Bool {
  after.batches.all_changes(before.batches, (_, old_batch, new_batch) => {
    screened = new_batch else return true
    if old_batch is none {
      screened.operator == tx.user_id and screened.screened_at == tx.now
    } else {
      screened.decision.signature() == Signature { operator: tx.user_id, time: tx.now }
    }
  })
}

fn start_held(before: State, after: State) -> Bool {
  after.batches.all_changes(before.batches, (_, old_batch, new_batch) => {
    screened = new_batch else return true
    old_batch is not none or (screened.decision is :undecided and screened.release_file is not none)
  })
}

fn are_paired(before: State, after: State) -> Bool {
  after.batches.all_changes(before.batches, (id, _, _) => after.summaries.has(id))
    and after.summaries.all_changes(before.summaries, (id, _, _) => after.batches.has(id))
}

// Decisions

fn are_final(before: State, after: State) -> Bool {
  after.batches.all_old_rows(before.batches, was => was.decision is :undecided)
}

fn are_in_time(before: State, after: State, now: Moment) -> Bool {
  after.batches.all_changes(before.batches, (_, _, new_batch) => {
    screened = new_batch else return true
    screened.decision is not :released(_) or now - screened.screened_at < 168h
  })
}

spec fn is_decided(before: State, after: State, batch_id: Str) -> Bool {
  before.batches.row(batch_id) is some(was)
    and after.batches.row(batch_id) is some(screened)
    and screened.decision != was.decision
}

// A decision moves or ends the debits in its batch's summary, and its change does nothing else.
spec fn debits_match_decision(before: State, after: State, batch_id: Str, now: Moment) -> Bool {
  rows = before.summaries.row(batch_id) else return false
  screened = after.batches.row(batch_id) else return false
  after.batches.differs_only_at(before.batches, batch_id) and every id: Text {
    was = before.accounts.row(id)
    account = after.accounts.row(id)
    if screened.decision is :withdrawn(_, _) {
      decided_debits.ends_debit(was, account, debit_in(rows, id))
    } else {
      decided_debits.moves_debit(was, account, debit_in(rows, id), now)
    }
  }
}

// Closings

// A new summary shows no accepted item and no limit for an account that was closed.
spec fn accepts_nothing_if_closed(before: State, after: State, batch_id: Str) -> Bool {
  rows = after.summaries.row(batch_id) else return true
  before.summaries.row(batch_id) is not none
    or every row in rows { ledger.is_empty_if_closed(row, before.accounts) }
}

// A change that closes an account, or opens it again, changes no other account and no batch.
spec fn closing_changes_nothing_else(before: State, after: State, id: Str) -> Bool {
  if ledger.is_closed(after.accounts, id) == ledger.is_closed(before.accounts, id) { return true }
  after.accounts.differs_only_at(before.accounts, id)
    and identical(after.batches, before.batches)
    and identical(after.summaries, before.summaries)
}
