import ./account { AccountId }
import ./batch { Amount }

// Account A has 100 cents left, B has 50, and no other has a limit.
fn screened(debits: [(AccountId, Amount)]) -> List<Outcome> {
  items = debits.map(((account, amount)) => Item { reference: "R", account, amount })
  screen(items, Map<Text, Cents>.of_pairs([("A", 100), ("B", 50)]))
}

fn codes(debits: [(AccountId, Amount)]) -> Text {
  screened(debits).map(it => it.rejection?.code else "ok").join(" ")
}

test "an account can reach its limit, and can't pass it" {
  expect codes([("A", 60), ("A", 40), ("A", 1), ("A", 0)]) == "ok ok AM14 ok"
  expect codes([("A", 101)]) == "AM14"
}

test "items are taken in file order, and a rejected one uses nothing" {
  expect codes([("A", 70), ("A", 80), ("A", 30)]) == "ok AM14 ok"
  expect codes([("A", 80), ("A", 70), ("A", 30)]) == "ok AM14 AM14"
}

test "each account has its own limit, and one without a limit gets nothing" {
  expect codes([("A", 100), ("B", 50), ("B", 1), ("C", 0)]) == "ok ok AM14 AC01"
}

test "the totals count each item once" {
  outcomes = screened([("A", 70), ("C", 5), ("A", 80), ("B", 9), ("A", 30)])
  expect totals(outcomes)
    == Totals { accepted_count: 3, accepted_cents: 109, rejected_count: 2, rejected_cents: 85 }
  expect totals_by_account(outcomes) == Map<Text, Totals>.of_pairs([
    ("A", Totals { accepted_count: 2, accepted_cents: 100, rejected_count: 1, rejected_cents: 80 }),
    ("B", Totals { accepted_count: 1, accepted_cents: 9 }),
    ("C", Totals { rejected_count: 1, rejected_cents: 5 }),
  ])
}
