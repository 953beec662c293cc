// Works out which of a batch's items are accepted, and adds up the results.
import json { Json }
import ./account { Cents }
import ./batch { Item }

// The codes are ISO 20022's for "amount exceeds agreed limit" and "incorrect account number". An
// account isn't open if it has been closed, or has never been given a limit.
pub table Reason  | code: Str {
  over_limit      | "AM14"
  no_open_account | "AC01"
}

// An item is accepted if it has no rejection.
pub data Outcome { item: Item, rejection: Reason? }

pub spec fn accepted_cents(outcomes: [Outcome], account: Str) -> Int {
  outcomes.sum(it => if it.item.account == account and it.rejection is none {
    it.item.amount
  } else {
    0
  })
}

// Whether `outcome` is right, for an account that had `available` cents left before the batch.
pub spec fn is_right(outcome: Outcome, earlier: [Outcome], available: Cents?) -> Bool {
  cents = available else return outcome.rejection == :no_open_account
  if accepted_cents(earlier, outcome.item.account) + outcome.item.amount > cents {
    outcome.rejection == :over_limit
  } else {
    outcome.rejection is none
  }
}

// `available` has what's left of each account's limit, and lacks the accounts that have none.
pub fn screen(items: [Item], available: Map<Text, Cents>) -> List<Outcome> {
  claim result.size == items.size
  claim every i, outcome in result {
    outcome.item == items[i] and is_right(outcome, result[..i], available.get(outcome.item.account))
  }

  // No account gives more than it has left.
  claim every account: Text {
    accepted_cents(result, account) <= (available.get(account) else 0)
  }

  var left = copy available, outcomes = List<Outcome>()
  for done, item in items {
    invariant outcomes.size == done

    invariant every account: Text {
      left.has(account) == available.has(account)
        and (left.get(account) else 0) + accepted_cents(outcomes, account)
          == (available.get(account) else 0)
    }

    outcomes.push(Outcome { item, rejection: take_from(edit left, item) })
  }

  outcomes
}

fn take_from(edit left: Map<Text, Cents>, item: Item) -> Reason? {
  cents = left.get(item.account) else return :no_open_account
  if item.amount > cents { return :over_limit }
  left[item.account] = cents - item.amount
  none
}

pub data Totals is Json {
  accepted_count: Int = 0,
  accepted_cents: Int = 0,
  rejected_count: Int = 0,
  rejected_cents: Int = 0,
}

fn Totals.add(edit self, outcome: Outcome) {
  if outcome.rejection is none {
    @accepted_count += 1
    @accepted_cents += outcome.item.amount
  } else {
    @rejected_count += 1
    @rejected_cents += outcome.item.amount
  }
}

// Whether these are the totals of one account's items, or with no account, of all of them.
pub spec fn adds_up(sums: Totals, outcomes: [Outcome], account: Text?) -> Bool {
  accepted = outcomes.filter(it => is_for(it, account) and it.rejection is none)
  rejected = outcomes.filter(it => is_for(it, account) and it.rejection is not none)
  sums.accepted_count == accepted.size
    and sums.accepted_cents == accepted.sum(it => it.item.amount)
    and sums.rejected_count == rejected.size
    and sums.rejected_cents == rejected.sum(it => it.item.amount)
}

spec fn is_for(outcome: Outcome, account: Text?) -> Bool {
  account is none or account == outcome.item.account
}

pub fn totals(outcomes: [Outcome]) -> Totals {
  claim adds_up(result, outcomes, none)

  var sum = Totals {}
  for done, outcome in outcomes {
    invariant adds_up(sum, outcomes[..done], none)

    sum.add(outcome)
  }

  sum
}

pub spec fn has_item_for(outcomes: [Outcome], account: Str) -> Bool {
  outcomes.any(it => it.item.account == account)
}

pub fn totals_by_account(outcomes: [Outcome]) -> Map<Text, Totals> {
  claim every account: Text { result.has(account) == has_item_for(outcomes, account) }
  claim every account: Text {
    (result.get(account)?.accepted_cents else 0) == accepted_cents(outcomes, account)
  }

  claim every account: Text {
    adds_up(result.get(account) else Totals {}, outcomes, account)
  }

  var sums = Map<Text, Totals>()
  for done, outcome in outcomes {
    invariant every account: Text { sums.has(account) == has_item_for(outcomes[..done], account) }

    invariant every account: Text {
      adds_up(sums.get(account) else Totals {}, outcomes[..done], account)
    }

    invariant every account: Text {
      (sums.get(account)?.accepted_cents else 0) == accepted_cents(outcomes[..done], account)
    }

    sums.get_or_insert(outcome.item.account, Totals {}).add(outcome)
  }

  sums
}
