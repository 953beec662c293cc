// The seven-day rule, across all of an account's changes. Nothing here runs. `State.rules` proves
// that each change to an account `is_step`, and `no_window_is_over_limit` shows that that's enough.
import ./account { Account, Cents, Debit }

spec fn debited_at(account: Account, time: Moment) -> Int { account.debits.get(time) else 0 }

spec fn cents_at(debit: Debit?, time: Moment) -> Int {
  if debit is some(dated) and dated.time == time { dated.cents } else { 0 }
}

// Whether `account` may come after `was`, in a change at `now` that takes off the debit `taken` and
// adds `cents`. Those are recorded at that time, or at the account's own if the clock has been set
// back. Every other debit that's under 168 hours old stays as it was.
pub spec fn is_step(
  was: Account,
  account: Account,
  taken: Debit?,
  cents: Int,
  now: Moment,
) -> Bool {
  cents >= 0
    and (account.as_of == max(was.as_of, now) or (account.as_of == was.as_of and cents == 0))
    and every time: Moment {
      if account.as_of - time < 168h {
        debited_at(account, time) + cents_at(taken, time)
          == debited_at(was, time) + if time == account.as_of { cents } else { 0 }
      }
    }
}

// A decision names its batch's place among the account's entries. A new limit accepts 0 cents.
pub spec type Event = accepted(Cents) | released(Int) | withdrawn(Int)

// A change to an account: the clock's time, what happened, and the account that it left.
pub spec data Change { now: Moment, event: Event, account: Account }

pub type Fate = undecided | released(Moment) | withdrawn

// What a batch had accepted for the account, and what has become of it. None is ever forgotten.
pub data Entry { debit: Debit, accepted_at: Moment, fate: Fate }

pub spec fn latest(first: Account, changes: [Change]) -> Account {
  if changes.size == 0 { first } else { changes[changes.size - 1].account }
}

pub spec fn entries_of(changes: [Change]) -> [Entry] {
  change = changes.last() else return []
  entries_after(entries_of(changes[..changes.size - 1]), change)
}

spec fn entries_after(entries: [Entry], change: Change) -> [Entry] {
  time = change.account.as_of
  match change.event {
    :accepted(cents) =>
      entries + [Entry { debit: Debit { time, cents }, accepted_at: change.now, fate: :undecided }]
    :released(index) => {
      entry = entries.get(index) else return entries
      debit = Debit { ..entry.debit, time }
      entries.with_item_at(index, Entry { ..entry, debit, fate: :released(change.now) })
    }
    :withdrawn(index) => {
      entry = entries.get(index) else return entries
      entries.with_item_at(index, Entry { ..entry, fate: :withdrawn })
    }
  }
}

// A batch is decided at most once, and that takes off just the debit that it was given.
spec fn may_follow(was: Account, entries: [Entry], change: Change) -> Bool {
  match change.event {
    :accepted(cents) => is_step(was, change.account, none, cents, change.now)
    :released(index) => entries.get(index) is some(entry)
      and entry.fate is :undecided
      and is_step(was, change.account, entry.debit, entry.debit.cents, change.now)
    :withdrawn(index) => entries.get(index) is some(entry)
      and entry.fate is :undecided
      and is_step(was, change.account, entry.debit, 0, was.as_of)
  }
}

// Whether these changes, oldest first, could be all that has happened to `first` up to `end`.
pub spec fn is_history(first: Account, changes: [Change], end: Moment) -> Bool {
  change = changes.last() else return first.as_of <= end
  earlier = changes[..changes.size - 1]
  is_history(first, earlier, end)
    and change.now <= end
    and may_follow(latest(first, earlier), entries_of(earlier), change)
}

pub spec fn accepted_in_week(entries: [Entry], end: Moment) -> Int {
  entries.sum(it => if it.fate is not :withdrawn and end - it.accepted_at < 168h {
    it.debit.cents
  } else {
    0
  })
}

pub spec fn released_in_week(entries: [Entry], end: Moment) -> Int {
  entries.sum(it => if it.fate is :released(time) and end - time < 168h {
    it.debit.cents
  } else {
    0
  })
}

// Whenever seven days end, what was released in them is within the limit that the account has then.
// So is what was accepted in them, and hasn't been withdrawn.
// - These are days by the machine's clock, and it can't have shown a later time than `end` before.
pub proof fn no_window_is_over_limit(first: Account, changes: [Change], end: Moment) {
  require is_history(first, changes, end)
  claim released_in_week(entries_of(changes), end) <= latest(first, changes).limit
  claim accepted_in_week(entries_of(changes), end) <= latest(first, changes).limit

  week_is_on_record(first, changes, end)
  week_is_counted(entries_of(changes), latest(first, changes).as_of, end)
}

type Debits = SpecMap<Moment, Cents>

spec fn recorded_in_week(debits: Debits, end: Moment) -> Int {
  debits.entry_list().sum(debit => if end - debit.key < 168h { debit.value } else { 0 })
}

spec fn counted_at(debit: Debit?, end: Moment) -> Int {
  if debit is some(dated) and end - dated.time < 168h { dated.cents } else { 0 }
}

spec fn counted_in_week(entries: [Entry], end: Moment) -> Int {
  entries.sum(it => if it.fate is :withdrawn { 0 } else { counted_at(it.debit, end) })
}

// A debit is never dated before its batch was accepted or released, or after the account's time.
spec fn is_in_order(entry: Entry, as_of: Moment) -> Bool {
  entry.debit.cents == 0
    or (entry.accepted_at <= entry.debit.time <= as_of
      and if entry.fate is :released(time) { time <= entry.debit.time })
}

proof fn week_is_counted(entries: [Entry], as_of: Moment, end: Moment) {
  require every entry in entries { is_in_order(entry, as_of) }
  claim released_in_week(entries, end) <= counted_in_week(entries, end)
  claim accepted_in_week(entries, end) <= counted_in_week(entries, end)
}

// The record still has all that counts in the week, and an account's record is within its limit.
proof fn week_is_on_record(first: Account, changes: [Change], end: Moment) {
  require is_history(first, changes, end)
  claim latest(first, changes).as_of <= end
  claim every entry in entries_of(changes) { is_in_order(entry, latest(first, changes).as_of) }
  claim counted_in_week(entries_of(changes), end)
    <= recorded_in_week(SpecMap.of(latest(first, changes).debits), end)

  if changes.last() is some(change) {
    earlier = changes[..changes.size - 1]
    week_is_on_record(first, earlier, end)
    change_is_on_record(latest(first, earlier), entries_of(earlier), change, end)
  }
}

proof fn change_is_on_record(was: Account, entries: [Entry], change: Change, end: Moment) {
  require may_follow(was, entries, change), was.as_of <= end, change.now <= end
  require every entry in entries { is_in_order(entry, was.as_of) }
  require counted_in_week(entries, end) <= recorded_in_week(SpecMap.of(was.debits), end)
  claim change.account.as_of <= end
  claim every entry in entries_after(entries, change) { is_in_order(entry, change.account.as_of) }
  claim counted_in_week(entries_after(entries, change), end)
    <= recorded_in_week(SpecMap.of(change.account.debits), end)

  match change.event {
    :accepted(cents) => step_is_on_record(was, change.account, none, cents, change.now, end)
    :released(index) => {
      debit = entries[index].debit
      step_is_on_record(was, change.account, debit, debit.cents, change.now, end)
    }
    :withdrawn(index) =>
      step_is_on_record(was, change.account, entries[index].debit, 0, was.as_of, end)
  }
}

proof fn step_is_on_record(
  was: Account,
  account: Account,
  taken: Debit?,
  cents: Cents,
  now: Moment,
  end: Moment,
) {
  require is_step(was, account, taken, cents, now), account.as_of <= end
  claim recorded_in_week(SpecMap.of(account.debits), end) + counted_at(taken, end)
    >= recorded_in_week(SpecMap.of(was.debits), end)
      + if end - account.as_of < 168h { cents } else { 0 }

  // The new cents are at the account's time, and those that are taken off are at their own. With
  // those two times left out of both, nothing has been lost.
  time = account.as_of
  taken_time = taken?.time else time
  before = SpecMap.of(was.debits)
  after = SpecMap.of(account.debits)
  removal_lowers_record(before, time, end)
  removal_lowers_record(after, time, end)
  removal_lowers_record(before.without(time), taken_time, end)
  removal_lowers_record(after.without(time), taken_time, end)
  more_is_on_record(
    before.without(time).without(taken_time),
    after.without(time).without(taken_time),
    end,
  )
}

proof fn removal_lowers_record(debits: Debits, time: Moment, end: Moment) {
  claim recorded_in_week(debits.without(time), end)
    == recorded_in_week(debits, end) - if end - time < 168h { debits.get(time) else 0 } else { 0 }
}

proof fn more_is_on_record(less: Debits, more: Debits, end: Moment) {
  require every time: Moment {
    if end - time < 168h { (less.get(time) else 0) <= (more.get(time) else 0) }
  }

  claim recorded_in_week(less, end) <= recorded_in_week(more, end)
  decreases less.size()

  // Take one time out of both, and compare the rest.
  if less.entry_list().first() is some(debit) {
    removal_lowers_record(less, debit.key, end)
    removal_lowers_record(more, debit.key, end)
    more_is_on_record(less.without(debit.key), more.without(debit.key), end)
  }
}
