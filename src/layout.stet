// The desk's fixed-width layout, whose columns README.md lists.
import ./account { AccountId }
import ./batch { Amount, Batch, BatchNumber, ClientId, Header, Item, Reference, Trailer }

// What a file should have had at a line.
pub table Expected | description: Literal {
  header           | "a header: H, and 18 more ASCII characters"
  item             | "an item: D, and 48 more ASCII characters"
  trailer          | "a trailer: T, and 23 more ASCII characters"
  client           | "a client: capitals, digits and hyphens, padded with spaces on the right"
  batch_number     | "a batch number of 8 digits"
  reference        | "a reference: capitals, digits and hyphens, padded with spaces on the right"
  account          | "an account: capitals, digits and hyphens, padded with spaces on the right"
  amount           | "an amount in cents, of 12 digits"
  count            | "a count of 5 digits"
  total            | "a total in cents, of 18 digits"
}

pub data Malformed { line: Int, expected: Expected }

// Whether a field is `code`, and then nothing but spaces.
pub spec fn is_padded(field: [u8], code: [u8]) -> Bool {
  code.is_prefix_of(field) and every i in code.size..field.size { field[i] == ' ' }
}

pub proof fn field_has_one_code(field: [u8], a: [u8], b: [u8]) {
  require every byte in a { byte != ' ' }, every byte in b { byte != ' ' }
  claim if is_padded(field, a) and is_padded(field, b) { a == b }

  prove if is_padded(field, a) and is_padded(field, b) and a.size < b.size { b[a.size] == ' ' }
  prove if is_padded(field, a) and is_padded(field, b) and b.size < a.size { a[b.size] == ' ' }
}

// Fails with a Malformed, or with a `batch.Mismatch`.
pub fn read_batch(file: [u8]) -> Batch {
  text = file.utf8_lossy()
  lines = text.lines()
  header = read_header(lines.first() else "") catch expected {
    fail Malformed { line: 1, expected }
  }

  if lines.size < 2 { fail Malformed { line: 2, expected: :trailer } }

  var items = List<Item>()
  for index in 1..lines.size - 1 {
    item = read_item(lines[index]) catch expected { fail Malformed { line: index + 1, expected } }
    items.push(item)
  }

  trailer = read_trailer(lines[lines.size - 1]) catch expected {
    fail Malformed { line: lines.size, expected }
  }

  Batch(header, items, trailer)
}

fn read_header(line: Str) -> Header {
  if not is_record(line, "H", 19) { fail Expected.header }
  client = ClientId.of(unpadded(line[1..11])) else fail Expected.client
  number = BatchNumber.of(digits(line[11..19], :batch_number)) else panic("8 digits fit")
  Header { client, number }
}

fn read_item(line: Str) -> Item {
  if not is_record(line, "D", 49) { fail Expected.item }
  reference = Reference.of(unpadded(line[1..17])) else fail Expected.reference
  account = AccountId.of(unpadded(line[17..37])) else fail Expected.account
  amount = Amount.of(digits(line[37..49], :amount)) else panic("12 digits fit")
  Item { reference, account, amount }
}

fn read_trailer(line: Str) -> Trailer {
  if not is_record(line, "T", 24) { fail Expected.trailer }
  Trailer { count: digits(line[1..6], :count), total: digits(line[6..24], :total) }
}

fn is_record(line: Str, kind: Str, width: Int) -> Bool {
  line.size == width and line.starts_with(kind) and line.is_ascii()
}

// Only spaces are padding, so a tab stays in the field, and is refused there.
fn unpadded(field: Str) -> Str {
  last = field.bytes.find_last_where(byte => byte != ' ') else return ""
  field[..last + 1]
}

fn digits(field: Str, expected: Expected) -> Int { Int(field.parse_digits(10) else fail expected) }
