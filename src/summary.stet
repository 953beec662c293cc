// The sheet of a batch's totals for each account.
import csv
import ./ledger { AccountSummary }

const headings: List<Text> = [
  "account",
  "accepted_count",
  "accepted_cents",
  "rejected_count",
  "rejected_cents",
  "limit_cents",
  "used_before_cents",
  "available_after_cents",
]

pub fn sheet(summaries: [AccountSummary]) -> csv.Writer {
  // As :codes, an account such as 00123 or MAR-1 is marked so that a spreadsheet keeps it as is.
  var writer = csv.Writer.for_people(',', [:codes])
  writer.write_row(headings)
  for summary in summaries.sorted_by(it => it.account[..]) { writer.write_row(cells(summary)) }
  writer
}

fn cells(summary: AccountSummary) -> List<Text> {
  totals = summary.totals
  row: List<Text> = [
    summary.account,
    "{totals.accepted_count}",
    "{totals.accepted_cents}",
    "{totals.rejected_count}",
    "{totals.rejected_cents}",
  ]

  standing = summary.standing else return row + ["", "", ""]
  available = standing.limit - standing.used - totals.accepted_cents
  row + ["{standing.limit}", "{standing.used}", "{available}"]
}
