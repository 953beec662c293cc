// What a decision does to its batch's debits. A release moves them, and a withdrawal ends them.
import ./account { Account, Debit }
import ./ledger { Accounts }
import ./window

// Whether `after` is `before` with a batch's debit moved to the account's present time. An account
// that the batch didn't debit stays as it was.
pub spec fn moves_debit(before: Account?, after: Account?, debit: Debit?, now: Moment) -> Bool {
  moved = debit else return identical(before, after)
  before is some(was)
    and after is some(account)
    and account.limit == was.limit
    and account.is_closed == was.is_closed
    and window.is_step(was, account, moved, moved.cents, now)
}

// The same, with the debit taken off. No time passes for the account.
pub spec fn ends_debit(before: Account?, after: Account?, debit: Debit?) -> Bool {
  taken = debit else return identical(before, after)
  before is some(was)
    and after is some(account)
    and account.limit == was.limit
    and account.is_closed == was.is_closed
    and window.is_step(was, account, taken, 0, was.as_of)
}

// Whether the account's time, or the clock, is 168 hours past the debit's.
pub spec fn is_too_late(account: Account?, debit: Debit?, now: Moment) -> Bool {
  account is some(was) and debit is some(taken) and max(was.as_of, now) - taken.time >= 168h
}

pub data DebitEnded {}

// Moves each debit to its account's present time, so that it counts for seven days from then.
pub fn move(edit accounts: Accounts, debits: Map<Text, Debit>, now: Moment) {
  claim if succeeds {
    every id: Text {
      moves_debit((old accounts).row(id), accounts.row(id), debits.get(id), now)
    }
  }

  claim if fails {
    any id: Text { is_too_late((old accounts).row(id), debits.get(id), now) }
  }

  for id, debit in debits {
    invariant every other: Text {
      done = if _rest.has(other) { none } else { debits.get(other) }
      moves_debit((old accounts).row(other), accounts.row(other), done, now)
    }

    var account = (accounts.get(id) else panic("an account is never removed")).at(now)
    if account.has_ended(debit) { fail DebitEnded {} }
    account.remove(debit)
    account.debit(debit.cents)
    accounts.put(id, account)
  }
}

// Takes each debit off its account's record, so that it stops counting at once.
pub fn end(edit accounts: Accounts, debits: Map<Text, Debit>) {
  claim every id: Text {
    ends_debit((old accounts).row(id), accounts.row(id), debits.get(id))
  }

  for id, debit in debits {
    invariant every other: Text {
      done = if _rest.has(other) { none } else { debits.get(other) }
      ends_debit((old accounts).row(other), accounts.row(other), done)
    }

    var account = accounts.get(id) else panic("an account is never removed")
    account.remove(debit)
    accounts.put(id, account)
  }
}
