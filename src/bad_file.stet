// Words the 422 that a bad file gets.
import error
import ./batch { Batch, Mismatch }
import ./layout { AfterTrailer, Malformed }

pub fn read_or_refuse(file: [u8]) -> Batch {
  layout.read_batch(file) catch refusal {
    fail match refusal {
      Malformed { line, expected } =>
        error.new(422, "line {line} should have {expected.description}", code: "malformed")
      AfterTrailer { line } => error.new(
        422,
        "line {line} follows the trailer, which must be the last line",
        code: "malformed",
      )
      Mismatch(mismatch) => mismatch_error(mismatch)
    }
  }
}

fn mismatch_error(mismatch: Mismatch) -> error.Error {
  match mismatch {
    :count(stated, actual) => error.new(
      422,
      "the trailer's count is {stated}, but the file's is {actual}",
      code: "count_mismatch",
    )
    :total(stated, actual) => error.new(
      422,
      "the trailer's total is {stated} cents, but the items add up to {actual}",
      code: "total_mismatch",
    )
    :repeated_reference(index) => error.new(
      422,
      "line {index + 2} has the reference of an earlier item",
      code: "repeated_reference",
    )
  }
}
