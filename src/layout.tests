import ./batch { Mismatch }

const header = "HACME      00000042"
const first = "DINV-1           A-1                 000000001050"
const second = "DSIXTEEN-LETTERS-TWENTY-LETTERS-LONG-999999999999"
const trailer = "T00002000001000000001049"

fn read_lines(lines: [Str]) -> Batch { read_batch(lines.join("\n")) }

test "a batch's fields are read from their columns" {
  batch = read_lines([header, first, second, trailer])
  expect batch.header == Header { client: "ACME", number: 42 }
  expect batch.items == [
    Item { reference: "INV-1", account: "A-1", amount: 1050 },
    Item {
      reference: "SIXTEEN-LETTERS-",
      account: "TWENTY-LETTERS-LONG-",
      amount: 999_999_999_999,
    },
  ]
}

test "lines end in LF or CR LF, and the last needn't end" {
  ending = each("\n", "\r\n")
  file = [header, first, second, trailer].join(ending) + each("", ending)
  expect read_batch(file).items.size == 2
}

test "a byte order mark at the start is ignored" {
  expect read_lines(["\u{feff}{header}", first, second, trailer]).items.size == 2
}

test "a batch may have no items" {
  expect read_lines([header, "T00000000000000000000000"]).items.is_empty()
}

test "a trailer has to have the items' count and total" {
  expect read_lines([header, first, "T00002000000000000001050"]) fails Mismatch.count(2, 1)
  expect read_lines([header, first, "T00000000000000000001050"]) fails Mismatch.count(0, 1)
  expect read_lines([header, first, "T00001000000000000001049"]) fails Mismatch.total(1049, 1050)
  expect read_lines([header, first, "T00001000000000000001051"]) fails Mismatch.total(1051, 1050)
}

test "two items can't have the same reference" {
  lines = [header, first, second, first.replace("A-1", "A-2"), "T00003000001000000002099"]
  expect read_lines(lines) fails Mismatch.repeated_reference(2)
}

fn refusal(lines: [Str]) -> (Int, Expected)? {
  _ = read_lines(lines) catch Malformed { line, expected } { return (line, expected) }
  none
}

test "a line that's missing or out of place is named" {
  expect refusal([]) == (1, :header)
  expect refusal([first, trailer]) == (1, :header)
  expect refusal([header]) == (2, :trailer)
  expect refusal([header, first]) == (2, :trailer)
  expect refusal([header, first, "", second, trailer]) == (3, :item)
  expect read_lines([header, first, second, trailer, header, trailer]) fails AfterTrailer {
    line: 5,
  }
}

test "a line has its exact width, in ASCII" {
  expect refusal([header + " ", trailer]) == (1, :header)
  expect refusal([header, first[..48], trailer]) == (2, :item)
  expect refusal([header, first.replace(" A", "é"), trailer]) == (2, :item)
  expect refusal([header, trailer + "0"]) == (2, :trailer)
}

test "a number is nothing but digits" {
  bad = each("10.5", "-105", "+105", " 105", "105 ", "1_05", "1E05")
  expect refusal([header.replace("0042", bad), trailer]) == (1, :batch_number)
  expect refusal([header, first.replace("1050", bad), trailer]) == (2, :amount)
  expect refusal([header, trailer.replace("T0000", "T{bad}")]) == (2, :count)
  expect refusal([header, trailer.replace("1049", bad)]) == (2, :total)
}

test "a code has one spelling" {
  bad = each("   ", "a-1", " A1", "A 1", "A1\t", "=A1")
  expect refusal([header.replace("ACME", "{bad} "), trailer]) == (1, :client)
  expect refusal([header, first.replace("INV-1", "{bad}  "), trailer]) == (2, :reference)
  expect refusal([header, first.replace("A-1", bad), trailer]) == (2, :account)
}

test "a damaged byte never panics, and never changes an amount unnoticed" (at: u8, byte: u8) {
  var file = copy [header, first, second, trailer].join("\n").bytes
  file[Int(at) % file.size] = byte
  batch = read_batch(file) catch _ { return }
  expect batch.items.map(item => item.amount) == [1050, 999_999_999_999]
}
