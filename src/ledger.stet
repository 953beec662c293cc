// Screens a batch against the stored accounts, and debits them.
import server/store
import ./account { Account, Cents }
import ./batch { Item }
import ./screening { Outcome, Totals }

pub type Accounts = store.Table<Text, Account>

// An account's limit, and what the last seven days had used of it before a batch.
pub data Standing { limit: Cents, used: Cents }

// What a batch did to one account. One that has no limit has no standing.
pub data AccountSummary { account: Text, standing: Standing?, totals: Totals }

// Returns what would become of each item, without debiting anything.
pub fn decide(accounts: Accounts, items: [Item], now: Moment) -> List<Outcome> {
  var available = Map<Text, Cents>()
  for item in items {
    if available.has(item.account) { continue }
    account = accounts.get(item.account) else continue
    available[item.account] = account.at(now).available()
  }

  screening.screen(items, available)
}

// Debits the accepted items. `outcomes` has to be what `decide` gives for these accounts, now.
pub fn debit_accepted(
  edit accounts: Accounts,
  outcomes: [Outcome],
  now: Moment,
) -> List<AccountSummary> {
  var summaries = List<AccountSummary>()
  for id, totals in screening.totals_by_account(outcomes) {
    standing = debit(edit accounts, id, totals.accepted_cents, now)
    summaries.push(AccountSummary { account: id, standing, totals })
  }

  summaries
}

// Returns how the account stood before.
fn debit(edit accounts: Accounts, id: Str, amount: Cents, now: Moment) -> Standing? {
  var account = (try accounts.get(id)).at(now)
  standing = Standing { limit: account.limit, used: account.used() }
  account.debit(amount)
  accounts.put(id, account)
  standing
}
