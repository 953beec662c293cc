// The desk's fixed-width layout, whose columns README.md lists.
import ./account { AccountId, is_code }
import ./batch { Amount, Batch, BatchNumber, ClientId, Header, Item, Reference, Trailer }

// What a file should have had at a line.
pub table Expected | description: Literal {
  header           | "a header: H, and 18 more ASCII characters"
  item             | "an item: D, and 48 more ASCII characters"
  trailer          | "a trailer: T, and 23 more ASCII characters"
  client           | "a client: capitals, digits and hyphens, padded with spaces on the right"
  batch_number     | "a batch number of 8 digits"
  reference        | "a reference: capitals, digits and hyphens, padded with spaces on the right"
  account          | "an account: capitals, digits and hyphens, padded with spaces on the right"
  amount           | "an amount in cents, of 12 digits"
  count            | "a count of 5 digits"
  total            | "a total in cents, of 18 digits"
}

pub data Malformed { line: Int, expected: Expected }

// The first line after a trailer, where the file should have ended.
pub data AfterTrailer { line: Int }

// Whether a field is `code`, and then nothing but spaces.
pub spec fn is_padded(field: [u8], code: [u8]) -> Bool {
  code.is_prefix_of(field) and every i in code.size..field.size { field[i] == ' ' }
}

pub proof fn code_is_padded(code: Text, width: Int) {
  require 0 <= width <= 20, is_code(code, width)
  claim code.bytes.pad_end(width, ' ').size == width
  claim is_padded(code.bytes.pad_end(width, ' '), code)
}

spec fn is_header_line(line: [u8], header: Header) -> Bool {
  line.size == 19
    and line[0] == 'H'
    and is_padded(line[1..11], header.client)
    and line[11..19].parse_digits(10) == header.number
}

pub spec fn is_item_line(line: [u8], item: Item) -> Bool {
  line.size == 49
    and line[0] == 'D'
    and is_padded(line[1..17], item.reference)
    and is_padded(line[17..37], item.account)
    and line[37..49].parse_digits(10) == item.amount
}

spec fn is_trailer_line(line: [u8], trailer: Trailer) -> Bool {
  line.size == 24
    and line[0] == 'T'
    and line[1..6].parse_digits(10) == trailer.count
    and line[6..24].parse_digits(10) == trailer.total
}

// Whether the lines are the batch's header, each of its items in order, and its trailer.
pub spec fn spells(lines: [Str], batch: Batch) -> Bool {
  lines.size == batch.items.size + 2
    and is_header_line(lines[0], batch.header)
    and is_trailer_line(lines[lines.size - 1], batch.trailer)
    and every i, item in batch.items { is_item_line(lines[i + 1], item) }
}

// Fails with a Malformed or an AfterTrailer, or with a `batch.Mismatch`.
pub fn read_batch(file: [u8]) -> Batch {
  // A Batch always agrees with its trailer, so a file whose columns don't is refused.
  claim if succeeds { spells(file.utf8_lossy().lines(), result) }

  // No other file is refused.
  claim every batch: Batch {
    if spells(file.utf8_lossy().lines(), batch) { succeeds and result == batch }
  }

  text = file.utf8_lossy()
  lines = text.lines()
  header = read_header(lines.first() else "") catch expected {
    fail Malformed { line: 1, expected }
  }

  if lines.size < 2 { fail Malformed { line: 2, expected: :trailer } }

  var items = List<Item>()
  for index in 1..lines.size - 1 {
    invariant items.size == index - 1
    invariant every i, item in items { is_item_line(lines[i + 1], item) }
    invariant every batch: Batch {
      if spells(lines, batch) { items == batch.items[..index - 1] }
    }

    item = read_item(lines[index]) catch expected {
      if is_trailer(lines[index]) { fail AfterTrailer { line: index + 2 } }
      fail Malformed { line: index + 1, expected }
    }

    items.push(item)
  }

  trailer = read_trailer(lines[lines.size - 1]) catch expected {
    fail Malformed { line: lines.size, expected }
  }

  Batch(header, items, trailer)
}

fn read_header(line: Str) -> Header {
  claim if succeeds { is_header_line(line, result) }
  claim every header: Header {
    if is_header_line(line, header) { succeeds and result == header }
  }

  if not is_record(line, "H", 19) { fail Expected.header }
  client = ClientId.of(unpadded(line[1..11])) else fail Expected.client
  number = BatchNumber.of(digits(line[11..19], :batch_number)) else panic("8 digits fit")
  Header { client, number }
}

fn read_item(line: Str) -> Item {
  claim if succeeds { is_item_line(line, result) }
  claim every item: Item {
    if is_item_line(line, item) { succeeds and result == item }
  }

  if not is_record(line, "D", 49) { fail Expected.item }
  reference = Reference.of(unpadded(line[1..17])) else fail Expected.reference
  account = AccountId.of(unpadded(line[17..37])) else fail Expected.account
  amount = Amount.of(digits(line[37..49], :amount)) else panic("12 digits fit")
  Item { reference, account, amount }
}

fn read_trailer(line: Str) -> Trailer {
  claim if succeeds { is_trailer_line(line, result) }
  claim every trailer: Trailer {
    if is_trailer_line(line, trailer) { succeeds and result == trailer }
  }

  if not is_record(line, "T", 24) { fail Expected.trailer }
  Trailer { count: digits(line[1..6], :count), total: digits(line[6..24], :total) }
}

fn is_trailer(line: Str) -> Bool {
  _ = read_trailer(line) catch _ { return false }
  true
}

fn is_record(line: Str, kind: Str, width: Int) -> Bool {
  line.size == width and line.starts_with(kind) and line.is_ascii()
}

// Only spaces are padding, so a tab stays in the field, and is refused there.
fn unpadded(field: Str) -> Str {
  claim is_padded(field, result)
  claim every code: Text {
    if is_code(code, 20) and is_padded(field, code) { result == code }
  }

  last = field.bytes.find_last_where(byte => byte != ' ') else return ""
  field[..last + 1]
}

fn digits(field: Str, expected: Expected) -> Int { Int(field.parse_digits(10) else fail expected) }

// The next three write the return and release files. `kind` is the letter that starts a line.
pub fn begin_file(kind: Str, header: Header) -> Text {
  "{kind}{header.client.pad_end(10)}{header.number.zero_pad(8)}\n"
}

pub fn add_item(edit file: Text, kind: Str, item: Item, reason_code: Str = "") {
  file.add("{kind}{item.reference.pad_end(16)}{item.account.pad_end(20)}")
  file.add("{item.amount.zero_pad(12)}{reason_code}\n")
}

pub fn add_trailer(edit file: Text, count: Int, total: Int) {
  file.add("T{count.zero_pad(5)}{total.zero_pad(18)}\n")
}
