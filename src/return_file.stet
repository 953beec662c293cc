// The return file, which tells a client which of its items were rejected, and why.
import ./batch { Header, Item }
import ./screening { Outcome, Reason }

pub data Returned { item: Item, reason: Reason }

pub fn returned_items(outcomes: [Outcome]) -> List<Returned> {
  // Exactly the rejected items, in file order, each with its reason.
  claim result.map(it => Outcome { item: it.item, rejection: it.reason })
    == outcomes.filter(outcome => outcome.rejection is not none)

  var returned = List<Returned>()
  for outcome in outcomes {
    if outcome.rejection is some(reason) { returned.push(Returned { item: outcome.item, reason }) }
  }

  returned
}

// Its records start with other letters than a batch's, so it can't be uploaded as one by mistake.
pub fn write(header: Header, outcomes: [Outcome]) -> Text {
  returned = returned_items(outcomes)
  var file = "R{header.client.pad_end(10)}{header.number.zero_pad(8)}\n"
  for Returned { item, reason } in returned {
    file.add("X{item.reference.pad_end(16)}{item.account.pad_end(20)}")
    file.add("{item.amount.zero_pad(12)}{reason.code}\n")
  }

  file.add("T{returned.size.zero_pad(5)}{returned.sum(it => it.item.amount).zero_pad(18)}\n")
  file
}
