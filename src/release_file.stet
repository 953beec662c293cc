// The release file, which has a batch's accepted items in the layout of an upload.
import ./batch { Header, Item }
import ./layout
import ./return_file
import ./screening { Outcome }

spec fn header_line(header: Header) -> [u8] {
  "H" + header.client.bytes.pad_end(10, ' ') + zero_padded(header.number, 8) + "\n"
}

spec fn item_line(item: Item) -> [u8] {
  "D"
    + item.reference.bytes.pad_end(16, ' ')
    + item.account.bytes.pad_end(20, ' ')
    + zero_padded(item.amount, 12)
    + "\n"
}

spec fn item_lines(outcomes: [Outcome]) -> [u8] {
  outcomes.flat_map(it => if it.rejection is none { item_line(it.item) } else { [] })
}

spec fn trailer_line(outcomes: [Outcome]) -> [u8] {
  count = outcomes.count(it => it.rejection is none)
  total = outcomes.sum(it => if it.rejection is none { it.item.amount } else { 0 })
  "T" + zero_padded(count, 5) + zero_padded(total, 18) + "\n"
}

// Every byte of a release file: a line for each accepted item, in file order, and for no other.
pub spec fn contents(header: Header, outcomes: [Outcome]) -> [u8] {
  header_line(header) + item_lines(outcomes) + trailer_line(outcomes)
}

pub fn write(header: Header, outcomes: [Outcome]) -> Text {
  claim result == contents(header, outcomes)

  var file = layout.begin_file("H", header), count = 0, total = 0
  for done, Outcome { item, rejection } in outcomes {
    invariant file == header_line(header) + item_lines(outcomes[..done])

    if rejection is not none { continue }
    layout.add_item(edit file, "D", item)
    count += 1
    total += item.amount
  }

  layout.add_trailer(edit file, count, total)
  file
}

// Without its LF, a line is what an upload would have for that item.
pub proof fn line_reads_back(item: Item) {
  claim item_line(item).size == 50 and layout.is_item_line(item_line(item)[..49], item)

  layout.code_is_padded(item.reference, 16)
  layout.code_is_padded(item.account, 20)
  number_reads_back(item.amount, 12)
}

// Each item has its line in one of a batch's two files, between those of the items before and after
// it, and adds nothing to the other. A batch's references differ, so no other line is for that
// item.
pub proof fn each_item_is_in_one_file(earlier: [Outcome], outcome: Outcome, later: [Outcome]) {
  spec all = earlier + [outcome] + later
  spec released_around = item_lines(earlier) + item_lines(later)
  spec returned_around = return_file.item_lines(earlier) + return_file.item_lines(later)
  claim if outcome.rejection is some(reason) {
    item_lines(all) == released_around
      and return_file.item_lines(all)
        == return_file.item_lines(earlier)
          + return_file.item_line(outcome.item, reason)
          + return_file.item_lines(later)
  } else {
    item_lines(all) == item_lines(earlier) + item_line(outcome.item) + item_lines(later)
      and return_file.item_lines(all) == returned_around
  }
}
