import ./layout { Expected }

// Kinds of line, and what's wrong with each where an item should be, or as the last line.
table Line     | as_item: Expected? | as_last: Expected? | text: Str {
  item         | none               | :trailer           | "DINV-1           A-1                 000000007000"
  bad_item     | :amount            | :trailer           | "DINV-1           A-1                 0000000070.0"
  item_with_t  | :item              | :trailer           | "TINV-1           A-1                 000000007000"
  trailer      | :item              | none               | "T00001000000000000007000"
  bad_trailer  | :item              | :total             | "T000010000000000000070.0"
  long_trailer | :item              | :trailer           | "T00001000000000000007000 "
  header       | :item              | :trailer           | "HACME      00000001"
  blank        | :item              | :trailer           | ""
}

// What a file that has these lines after its header should be told, or none if its layout is right.
fn first_fault(lines: [Line]) -> Text? {
  for index, line in lines {
    number = index + 2
    is_last = index == lines.size - 1
    if line is :trailer and not is_last {
      return "line {number + 1} follows the trailer, which must be the last line"
    }

    fault = if is_last { line.as_last } else { line.as_item }
    if fault is some(expected) { return "line {number} should have {expected.description}" }
  }

  none
}

fn malformed_message(file: Str) -> Text? {
  _ = read_or_refuse(file) catch refusal {
    return if refusal.client_code() == "malformed" { some(refusal.public_message()) } else { none }
  }

  none
}

test "a malformed file is told of its first fault, whatever order its lines are in" {
  ending = each("\n", "\r\n")
  lines = List.filled_by(each(1..=3), _ => each(Line.all))
  file = Line.header.text + ending + lines.map(line => line.text + ending).join("")
  expect malformed_message(file) == first_fault(lines)
}
