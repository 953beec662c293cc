// A batch's summary: the row that's stored for each of its accounts, and the sheet that shows them.
import csv
import ./account { Account, Cents, Debit }
import ./screening { Outcome, Totals }

// An account's limit, and what the last seven days had used of it before a batch.
// - `as_of` is the account's time, which dates the batch's debit. It's later than the batch's own
//   if the clock had been set back, and none for a batch that was released by hand.
pub data Standing { limit: Cents, used: Cents, as_of: Moment? = none }

// What a batch did to one account. One that's closed or has no limit has no standing.
pub data AccountSummary { account: Text, standing: Standing?, totals: Totals }

pub spec fn accepted_in_summary(rows: [AccountSummary], id: Str) -> Int {
  rows.sum(row => if row.account == id { row.totals.accepted_cents } else { 0 })
}

// The debit that a summary has for an account, or none if no cents were accepted for it.
pub spec fn debit_in(rows: [AccountSummary], id: Str) -> Debit? {
  row = try rows.last()
  cents = row.totals.accepted_cents
  if row.account != id or cents == 0 { return debit_in(rows[..rows.size - 1], id) }
  Debit { time: try row.standing?.as_of, cents: try Cents.of(cents) }
}

// Whether `debit` is for these cents, and is dated at the account's time.
pub spec fn is_dated(debit: Debit?, cents: Int, account: Account?) -> Bool {
  dated = debit else return cents == 0
  dated.cents == cents and account?.as_of == dated.time
}

// Whether there's one row for each account that has an item, and no other row.
pub spec fn has_each_account_once(rows: [AccountSummary], outcomes: [Outcome]) -> Bool {
  every id: Text {
    rows.count(row => row.account == id) == if screening.has_item_for(outcomes, id) { 1 } else { 0 }
  }
}

// Returns a batch's debit for each account that had any cents accepted.
pub fn debits_in(rows: [AccountSummary]) -> Map<Text, Debit> {
  claim every id: Text { result.get(id) == debit_in(rows, id) }

  var debits = Map<Text, Debit>()
  for row in rows {
    if row.totals.accepted_cents == 0 { continue }
    time = row.standing?.as_of else panic("an undecided batch's debits are dated")
    debits[row.account] = Debit { time, cents: row.totals.accepted_cents }
  }

  debits
}

const headings: List<Text> = [
  "account",
  "accepted_count",
  "accepted_cents",
  "rejected_count",
  "rejected_cents",
  "limit_cents",
  "used_before_cents",
  "available_after_cents",
]

pub fn sheet(summaries: [AccountSummary]) -> csv.Writer {
  // As :codes, an account such as 00123 or MAR-1 is marked so that a spreadsheet keeps it as is.
  var writer = csv.Writer.for_people(',', [:codes])
  writer.write_row(headings)
  for summary in summaries.sorted_by(it => it.account[..]) { writer.write_row(cells(summary)) }
  writer
}

fn cells(summary: AccountSummary) -> List<Text> {
  totals = summary.totals
  row: List<Text> = [
    summary.account,
    "{totals.accepted_count}",
    "{totals.accepted_cents}",
    "{totals.rejected_count}",
    "{totals.rejected_cents}",
  ]

  standing = summary.standing else return row + ["", "", ""]
  available = standing.limit - standing.used - totals.accepted_cents
  row + ["{standing.limit}", "{standing.used}", "{available}"]
}
