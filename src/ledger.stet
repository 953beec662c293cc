// Screens a batch against the stored accounts, and debits them.
import server/store
import ./account { Account, Cents }
import ./batch { Item }
import ./screening { Outcome, accepted_cents, adds_up, is_right }
import ./summary {
  AccountSummary, Standing, accepted_in_summary, debit_in, has_each_account_once, is_dated,
}

pub type Accounts = store.Table<Text, Account>

pub spec fn is_closed(accounts: Accounts, id: Str) -> Bool { accounts.row(id)?.is_closed == true }

// Returns none for a closed account, as for one that was never opened.
pub fn find_open(accounts: Accounts, id: Str) -> Account? {
  account = try accounts.get(id)
  if account.is_closed { none } else { account }
}

// What's left of an account's limit, or none if it's closed or has no limit.
pub fn available_in(accounts: Accounts, id: Str, now: Moment) -> Cents? {
  claim (result is none) == (accounts.row(id) is none or is_closed(accounts, id))
  claim if accounts.row(id) is some(account) and not account.is_closed {
    result is some(left) and left == account.limit - account.at(now).debits.values().sum()
  }

  (try find_open(accounts, id)).at(now).available()
}

// Whether every item for a closed account is rejected, as for one that has no limit.
spec fn rejects_closed(outcomes: [Outcome], accounts: Accounts) -> Bool {
  every outcome in outcomes {
    if is_closed(accounts, outcome.item.account) { outcome.rejection == :no_open_account }
  }
}

// Whether a closed account's row has no accepted item, even one for zero cents, and no limit.
pub spec fn is_empty_if_closed(row: AccountSummary, accounts: Accounts) -> Bool {
  not is_closed(accounts, row.account) or (row.totals.accepted_count == 0 and row.standing is none)
}

// Returns what would become of each item, without debiting anything.
pub fn screen(accounts: Accounts, items: [Item], now: Moment) -> List<Outcome> {
  claim result.size == items.size
  claim every i, outcome in result {
    outcome.item == items[i]
      and is_right(outcome, result[..i], available_in(accounts, outcome.item.account, now))
  }

  claim every id: Text {
    accepted_cents(result, id) <= (available_in(accounts, id, now) else 0)
  }

  claim rejects_closed(result, accounts)

  var available = Map<Text, Cents>()
  for done, item in items {
    invariant every id, cents in available { available_in(accounts, id, now) == cents }
    invariant every i in 0..done {
      available.get(items[i].account) == available_in(accounts, items[i].account, now)
    }

    if available.has(item.account) { continue }
    available[item.account] = available_in(accounts, item.account, now) else continue
  }

  screening.screen(items, available)
}

// Debits the accepted items. `outcomes` has to be what `screen` gives for these accounts, now.
pub fn debit_accepted(
  edit accounts: Accounts,
  outcomes: [Outcome],
  now: Moment,
) -> List<AccountSummary> {
  proved require every id: Text {
    accepted_cents(outcomes, id) <= (available_in(accounts, id, now) else 0)
  }

  proved require rejects_closed(outcomes, accounts)

  // Each account loses exactly what was accepted for it.
  claim every id: Text {
    is_debited((old accounts).row(id), accounts.row(id), accepted_cents(outcomes, id), now)
  }

  claim every id: Text {
    accepted_in_summary(result, id) == accepted_cents(outcomes, id)
  }

  claim every id: Text {
    is_dated(debit_in(result, id), accepted_cents(outcomes, id), accounts.row(id))
  }

  claim every row in result { adds_up(row.totals, outcomes, row.account) }
  claim every row in result { is_empty_if_closed(row, old accounts) }
  claim has_each_account_once(result, outcomes)

  by_account = screening.totals_by_account(outcomes)
  var summaries = List<AccountSummary>()
  for id, totals in by_account {
    invariant every other: Text {
      if _rest.has(other) {
        identical(accounts.row(other), (old accounts).row(other))
      } else {
        is_debited(
          (old accounts).row(other),
          accounts.row(other),
          accepted_cents(outcomes, other),
          now,
        )
      }
    }

    invariant every other: Text {
      accepted_in_summary(summaries, other)
        == if _rest.has(other) { 0 } else { accepted_cents(outcomes, other) }
    }

    invariant every other: Text {
      summaries.count(row => row.account == other)
        == if by_account.has(other) and not _rest.has(other) { 1 } else { 0 }
    }

    invariant every other: Text {
      if _rest.has(other) {
        debit_in(summaries, other) is none
      } else {
        is_dated(debit_in(summaries, other), accepted_cents(outcomes, other), accounts.row(other))
      }
    }

    invariant every row in summaries { adds_up(row.totals, outcomes, row.account) }
    invariant every row in summaries { is_empty_if_closed(row, old accounts) }

    standing = debit(edit accounts, id, totals.accepted_cents, now)
    summaries.push(AccountSummary { account: id, standing, totals })
  }

  summaries
}

// Whether `after` is `before` with `amount` more debited at its time, and nothing else changed but
// for the debits that have stopped counting.
pub spec fn is_debited(before: Account?, after: Account?, amount: Int, now: Moment) -> Bool {
  if identical(before, after) and amount == 0 { return true }
  before is some(was)
    and after is some(account)
    and not was.is_closed
    and not account.is_closed
    and account.limit == was.limit
    and account.as_of == max(was.as_of, now)
    and account.used() == was.at(now).used() + amount
    and (account.debits.get(account.as_of) else 0)
      == (was.debits.get(account.as_of) else 0) + amount
    and every time: Moment {
      time == account.as_of or account.debits.get(time) == was.at(now).debits.get(time)
    }
}

// Returns how the account stood before.
fn debit(edit accounts: Accounts, id: Str, amount: Cents, now: Moment) -> Standing? {
  proved require amount <= (available_in(accounts, id, now) else 0)
  claim accounts.differs_only_at(old accounts, id)
  claim is_debited((old accounts).row(id), accounts.row(id), amount, now)
  claim result?.as_of == if is_closed(old accounts, id) { none } else { accounts.row(id)?.as_of }
  claim if is_closed(old accounts, id) { result is none }

  var account = (try find_open(accounts, id)).at(now)
  standing = Standing { limit: account.limit, used: account.used(), as_of: account.as_of }
  account.debit(amount)
  accounts.put(id, account)
  standing
}
