// An account: its limit, and the debits that count against it.
import maps
import server/store

// Only the code uses this. Claims, rules and tests write `168h` on purpose, so that a slip here
// can't change both the code and what checks it.
pub const seven_days = 168h

// Codes have no lower-case letters, so that one account can't be spelled in two ways.
pub fn is_code(text: Str, max_size: Int) -> Bool {
  1 <= text.size <= max_size and text.bytes.all(byte => byte is 'A'..='Z' | '0'..='9' | '-')
}

pub type AccountId = Text where is_code(it, 20)

// As much as the total in a batch's trailer can hold.
pub type Cents = Int where 0 <= it <= 999_999_999_999_999_999

// What one batch has had accepted for an account, and the account's time when it was.
pub data Debit { time: Moment, cents: Cents }

// `debits` has what counts from each moment of the seven days up to `as_of`. A batch's debit counts
// from its screening, and a release moves it. Batches that have the same time share an entry.
// - A closed account keeps its limit and its debits. Its batches can still be decided, and the
//   debits still count if it's opened again.
pub type Account {
  pub readonly limit: Cents,
  pub readonly as_of: Moment,
  pub readonly debits: Map<Moment, Cents>,
  pub readonly is_closed: Bool = false,
}
  claim maps.sum(@debits, cents => cents) <= @limit

pub Account is store.Row

// The limit can't be set below what the last seven days have used.
pub data LimitTooLow { used: Cents }

pub fn Account.new(limit: Cents, now: Moment) -> Account {
  Account { limit, as_of: now, debits: Map() }
}

pub fn Account.used(self) -> Cents { Int(maps.sum(@debits, cents => cents)) }

pub fn Account.available(self) -> Cents { @limit - @used() }

// Returns the account as it stands at `now`, without the debits that have stopped counting. Its
// time never goes back, since a window that ended earlier could hold debits that are forgotten.
pub fn Account.at(self, now: Moment) -> Account {
  claim result.limit == @limit and result.as_of == max(@as_of, now)
  claim result.is_closed == @is_closed
  claim every time: Moment {
    result.debits.get(time) == if result.as_of - time < 168h { @debits.get(time) } else { none }
  }

  as_of = max(@as_of, now)
  var debits = copy @debits
  debits.retain((time, _) => as_of - time < seven_days)
  Account { limit: @limit, as_of, debits, is_closed: @is_closed }
}

pub fn Account.debit(edit self, amount: Cents) {
  proved require amount <= @available()
  claim @limit == old @limit and @as_of == old @as_of
  claim @used() == old @used() + amount

  // The debit is recorded at the account's time, and the earlier ones stay as they were.
  claim (@debits.get(@as_of) else 0) == ((old @debits).get(@as_of) else 0) + amount
  claim every time: Moment {
    time == @as_of or @debits.get(time) == (old @debits).get(time)
  }

  if amount > 0 { @debits[@as_of] = (@debits.get(@as_of) else 0) + amount }
}

pub fn Account.has_ended(self, debit: Debit) -> Bool { @as_of - debit.time >= seven_days }

// Takes a debit off the record, unless it has ended and is gone already.
pub fn Account.remove(edit self, debit: Debit) {
  claim @limit == old @limit and @as_of == old @as_of
  spec cents = if (old @as_of) - debit.time < 168h { debit.cents } else { 0 }
  claim @used() == old @used() - cents
  claim every time: Moment {
    (@debits.get(time) else 0)
      == ((old @debits).get(time) else 0) - if time == debit.time { cents } else { 0 }
  }

  if @has_ended(debit) { return }
  recorded = @debits.get(debit.time) else 0
  left = Cents.of(recorded - debit.cents) else panic("a debit stays on record for seven days")
  if left == 0 { _ = @debits.swap_remove(debit.time) } else { @debits[debit.time] = left }
}

// This also opens a closed account again.
pub fn Account.set_limit(edit self, limit: Cents, now: Moment) {
  claim fails == (limit < (old self).at(now).used())
  claim if fails { identical(self, old self) } else { @limit == limit and not @is_closed }

  // The clock may be wrong, and a debit that's forgotten can't be brought back. So time only passes
  // here if the limit is below what's on record.
  claim if limit >= old @used() { @as_of == old @as_of and identical(@debits, old @debits) }
  claim if succeeds and limit < old @used() {
    @as_of == (old self).at(now).as_of and identical(@debits, (old self).at(now).debits)
  }

  if limit < @used() {
    current = @at(now)
    if limit < current.used() { fail LimitTooLow { used: current.used() } }
    self = current
  }

  @limit = limit
  @is_closed = false
}

pub fn Account.close(edit self) { @is_closed = true }
