// The seven-day rule, across all of an account's changes. Nothing here runs. `State.rules` proves
// that each change to an account `is_step`, and `no_window_is_over_limit` shows that that's enough.
import ./account { Account, Cents }

spec fn debited_at(account: Account, time: Moment) -> Int { account.debits.get(time) else 0 }

// Whether `account` may come after `was`, in a change that accepts `cents` for it at `now`. Those
// are recorded at that time, or at the account's own if the clock has been set back. Every other
// debit that's under 168 hours old stays as it was.
pub spec fn is_step(was: Account, account: Account, cents: Int, now: Moment) -> Bool {
  cents >= 0
    and (account.as_of == max(was.as_of, now) or (account.as_of == was.as_of and cents == 0))
    and every time: Moment {
      if account.as_of - time < 168h {
        debited_at(account, time)
          == debited_at(was, time) + if time == account.as_of { cents } else { 0 }
      }
    }
}

// A change to an account: the clock's time, what it accepted, and the account that it left.
pub spec data Change { now: Moment, cents: Int, account: Account }

pub spec fn latest(first: Account, changes: [Change]) -> Account {
  if changes.size == 0 { first } else { changes[changes.size - 1].account }
}

// Whether these changes, oldest first, could be all that has happened to `first` up to `end`.
pub spec fn is_history(first: Account, changes: [Change], end: Moment) -> Bool {
  first.as_of <= end and every i, change in changes {
    change.now <= end
      and is_step(latest(first, changes[..i]), change.account, change.cents, change.now)
  }
}

pub spec fn accepted_in_week(changes: [Change], end: Moment) -> Int {
  changes.sum(change => if end - change.now < 168h { change.cents } else { 0 })
}

// Whenever seven days end, what was accepted in them is within the limit that the account has then.
// - These are days by the machine's clock, and it can't have shown a later time than `end` before.
pub proof fn no_window_is_over_limit(first: Account, changes: [Change], end: Moment) {
  require is_history(first, changes, end)
  claim accepted_in_week(changes, end) <= latest(first, changes).limit

  week_is_on_record(first, changes, end)
}

type Debits = SpecMap<Moment, Cents>

spec fn recorded_in_week(debits: Debits, end: Moment) -> Int {
  debits.entry_list().sum(debit => if end - debit.key < 168h { debit.value } else { 0 })
}

// The record still has all that was accepted in the week, and an account's record is within its
// limit.
proof fn week_is_on_record(first: Account, changes: [Change], end: Moment) {
  require is_history(first, changes, end)
  claim latest(first, changes).as_of <= end
  claim accepted_in_week(changes, end)
    <= recorded_in_week(SpecMap.of(latest(first, changes).debits), end)

  if changes.last() is some(change) {
    earlier = changes[..changes.size - 1]
    week_is_on_record(first, earlier, end)
    step_is_on_record(latest(first, earlier), change, end)
  }
}

proof fn step_is_on_record(was: Account, change: Change, end: Moment) {
  require is_step(was, change.account, change.cents, change.now), change.account.as_of <= end
  claim recorded_in_week(SpecMap.of(change.account.debits), end)
    >= recorded_in_week(SpecMap.of(was.debits), end)
      + if end - change.now < 168h { change.cents } else { 0 }

  // The new cents are at the account's time. With that left out of both, nothing has been lost.
  time = change.account.as_of
  before = SpecMap.of(was.debits)
  after = SpecMap.of(change.account.debits)
  removal_lowers_record(before, time, end)
  removal_lowers_record(after, time, end)
  more_is_on_record(before.without(time), after.without(time), end)
}

proof fn removal_lowers_record(debits: Debits, time: Moment, end: Moment) {
  claim recorded_in_week(debits.without(time), end)
    == recorded_in_week(debits, end) - if end - time < 168h { debits.get(time) else 0 } else { 0 }
}

proof fn more_is_on_record(less: Debits, more: Debits, end: Moment) {
  require every time: Moment {
    if end - time < 168h { (less.get(time) else 0) <= (more.get(time) else 0) }
  }

  claim recorded_in_week(less, end) <= recorded_in_week(more, end)
  decreases less.size()

  // Take one time out of both, and compare the rest.
  if less.entry_list().first() is some(debit) {
    removal_lowers_record(less, debit.key, end)
    removal_lowers_record(more, debit.key, end)
    more_is_on_record(less.without(debit.key), more.without(debit.key), end)
  }
}
