// The return file, which tells a client which of its items were rejected, and why.
import ./batch { Batch, Header, Item }
import ./layout { is_padded }
import ./screening { Outcome, Reason }

spec fn header_line(header: Header) -> [u8] {
  "R" + header.client.bytes.pad_end(10, ' ') + zero_padded(header.number, 8) + "\n"
}

pub spec fn item_line(item: Item, reason: Reason) -> [u8] {
  "X"
    + item.reference.bytes.pad_end(16, ' ')
    + item.account.bytes.pad_end(20, ' ')
    + zero_padded(item.amount, 12)
    + (match reason {
      :over_limit => "AM14"
      :no_open_account => "AC01"
    })
    + "\n"
}

pub spec fn item_lines(outcomes: [Outcome]) -> [u8] {
  outcomes.flat_map(it => if it.rejection is some(reason) {
    item_line(it.item, reason)
  } else {
    []
  })
}

spec fn trailer_line(outcomes: [Outcome]) -> [u8] {
  count = outcomes.count(it => it.rejection is not none)
  total = outcomes.sum(it => if it.rejection is none { 0 } else { it.item.amount })
  "T" + zero_padded(count, 5) + zero_padded(total, 18) + "\n"
}

// Every byte of a return file: a line for each rejected item, in file order, and for no other.
pub spec fn contents(header: Header, outcomes: [Outcome]) -> [u8] {
  header_line(header) + item_lines(outcomes) + trailer_line(outcomes)
}

// Its records start with other letters than a batch's, so it can't be uploaded as one by mistake.
pub fn write(header: Header, outcomes: [Outcome]) -> Text {
  claim result == contents(header, outcomes)

  var file = layout.begin_file("R", header), count = 0, total = 0
  for done, Outcome { item, rejection } in outcomes {
    invariant file == header_line(header) + item_lines(outcomes[..done])

    reason = rejection else continue
    layout.add_item(edit file, "X", item, reason.code)
    count += 1
    total += item.amount
  }

  layout.add_trailer(edit file, count, total)
  file
}

// A client can read each item back from its columns.
pub proof fn line_has_its_columns(item: Item, reason: Reason) {
  spec line = item_line(item, reason)
  claim line.size == 54
  claim is_padded(line[1..17], item.reference) and is_padded(line[17..37], item.account)
  claim line[37..49].parse_digits(10) == item.amount

  layout.code_is_padded(item.reference, 16)
  layout.code_is_padded(item.account, 20)
  number_reads_back(item.amount, 12)
}

// No item is in a batch's return file twice: two of its lines never have the same reference.
pub proof fn no_item_is_listed_twice(batch: Batch, earlier: Int, later: Int, a: Reason, b: Reason) {
  require 0 <= earlier < later < batch.items.size
  claim item_line(batch.items[earlier], a)[1..17] != item_line(batch.items[later], b)[1..17]

  line_has_its_columns(batch.items[earlier], a)
  line_has_its_columns(batch.items[later], b)
}
