// Files that are refused whole.
import server/scenarios { count_files_containing }
import ./helpers {
  batch_count, batch_file, call_with_keys, is_bad_file, post_file, set_limit, used, with_limits,
  with_server,
}

with scenarios

test "a bad file is refused whole, and can be sent again once it's mended" {
  with_server(() => {
    _ = set_limit("A", 100)
    file = batch_file(1, [("A", 10), ("A", 20)])
    for (good, bad, message) in [
      ("T00002", "T00003", "the trailer's count is 3, but the file's is 2"),
      ("030\n", "031\n", "the trailer's total is 31 cents, but the items add up to 30"),
      ("I1", "I0", "line 3 has the reference of an earlier item"),
      ("020\n", ".20\n", "line 3 should have an amount in cents, of 12 digits"),
    ] {
      refusal = post_file(file.replace(good, bad))
      expect refusal.status() == 422 and refusal.text_at("message") == message
    }

    expect used("A") == 0 and count_files_containing("HACME") == 0
    expect post_file(file).status() == 201
    expect used("A") == 30 and count_files_containing("HACME") == 2  // with its release file
  })
}

test "the error for anything after the trailer names the line that follows it" {
  with_server(() => {
    file = batch_file(1, [("A-1", 7_000)])
    [header, item, trailer] = file.lines() else panic("the file has three lines")
    follows = "follows the trailer, which must be the last line"
    wants_item = "should have an item: D, and 48 more ASCII characters"
    for (bad, message) in [
      (file + "\n", "line 4 {follows}"),
      (file + "\u{1a}", "line 4 {follows}"),
      (file + "\u{1a}\n", "line 4 {follows}"),
      (file + batch_file(2, [("A-1", 1)]), "line 4 {follows}"),
      ("{header}\n{trailer}\n{item}\n", "line 3 {follows}"),
      ("{header}\n{item}\n\n{trailer}\n", "line 3 {wants_item}"),
      (file.replace("\nD", "\nT"), "line 2 {wants_item}"),
    ] {
      refusal = post_file(bad)
      expect is_bad_file(refusal, "malformed")
      expect refusal.text_at("message") == message
    }

    expect batch_count() == 0
  })
}

test "a file is checked for its count, then its total, then its references, and all before its key" {
  lines = """
    HACME      00000001
    DINV-1           A-1                 000000000010
    DINV-1           A-1                 000000000020
    """

  with_limits(() => {
    for (trailer, code) in [
      ("T00003000000000000000031", "count_mismatch"),
      ("T00002000000000000000031", "total_mismatch"),
      ("T00002000000000000000030", "repeated_reference"),
    ] {
      expect is_bad_file(call_with_keys("POST /batches", [""], "{lines}\n{trailer}\n"), code)
    }

    expect batch_count() == 0
  })
}

test "a file of 6 MB is read, and a larger one isn't" {
  with_limits(() => {
    expect is_bad_file(post_file("x".repeat(6_000_000)), "malformed")
    expect post_file("x".repeat(6_000_001)).status() == 413
  })
}
