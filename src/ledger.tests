import ./screening { Reason, Totals }

// With few accounts and small numbers, items often meet, and limits are often reached.
table Holder | id: Str | limit: Int? {
  small      | "S"     | 10
  large      | "L"     | 30
  unknown    | "U"     | none
}

pub type SmallAmount = Int where 0 <= it <= 12
type Days = Int where 0 <= it <= 8
type Jitter = Int where -1 <= it <= 1

// A batch that comes a whole number of days after the last one, give or take a millisecond.
data Upload { days: Days, jitter: Jitter, debits: List<(Holder, SmallAmount)> }

// The model keeps every accepted debit for ever.
data Accepted { holder: Holder, ms: Int, cents: Int }

pub const day_ms = 86_400_000

fn used_in_week_to(end_ms: Int, holder: Holder, history: [Accepted]) -> Int {
  history
    .filter(it => it.holder == holder and end_ms - 7 * day_ms < it.ms <= end_ms)
    .sum(it => it.cents)
}

fn model_debit(edit history: List<Accepted>, holder: Holder, ms: Int, cents: Int) -> Reason? {
  limit = holder.limit else return :no_open_account
  if used_in_week_to(ms, holder, history) + cents > limit { return :over_limit }
  history.push(Accepted { holder, ms, cents })
  none
}

pub fn opened_accounts() -> Accounts {
  var accounts: Accounts = store.Table()
  for holder in Holder.all {
    if holder.limit is some(limit) { accounts.put(holder.id, Account(limit, Moment.epoch())) }
  }

  accounts
}

test "batches over many weeks agree with a model that forgets nothing" (uploads: List<Upload>) {
  var accounts = opened_accounts(), history = List<Accepted>(), ms = 0
  for upload in uploads {
    ms += max(upload.days * day_ms + upload.jitter, 0)
    now = Moment.from_ms(ms)
    items =
      upload.debits.map(((holder, amount)) => Item { reference: "R", account: holder.id, amount })
    outcomes = screen(accounts, items, now)
    _ = debit_accepted(edit accounts, outcomes, now)
    for index, (holder, amount) in upload.debits {
      expect outcomes[index].rejection == model_debit(edit history, holder, ms, amount)
    }
  }

  // The fullest window always ends at a debit.
  for debit in history {
    expect debit.holder.limit is some(limit)
      and used_in_week_to(debit.ms, debit.holder, history) <= limit
  }
}

test "the summary says how each account stood before the batch" {
  var accounts = opened_accounts()
  now = Moment.epoch()
  items = [
    Item { reference: "1", account: "S", amount: 6 },
    Item { reference: "2", account: "U", amount: 2 },
  ]

  _ = debit_accepted(edit accounts, screen(accounts, items, now), now)
  expect debit_accepted(edit accounts, screen(accounts, items, now), now) == [
    AccountSummary {
      account: "S",
      standing: Standing { limit: 10, used: 6, as_of: now },
      totals: Totals { rejected_count: 1, rejected_cents: 6 },
    },
    AccountSummary {
      account: "U",
      standing: none,
      totals: Totals { rejected_count: 1, rejected_cents: 2 },
    },
  ]
}
