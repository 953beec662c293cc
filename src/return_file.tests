const header = Header { client: "ACME", number: 42 }

test "the return file has the rejected items in order, with their codes and its own trailer" {
  widest = Item {
    reference: "SIXTEEN-LETTERS-",
    account: "TWENTY-LETTERS-LONG-",
    amount: 999_999_999_999,
  }

  outcomes = [
    Outcome { item: widest, rejection: :no_open_account },
    Outcome { item: Item { reference: "INV-2", account: "A-1", amount: 7 }, rejection: none },
    Outcome {
      item: Item { reference: "INV-1", account: "A-1", amount: 1050 },
      rejection: :over_limit,
    },
  ]

  expect write(header, outcomes).lines() == [
    "RACME      00000042",
    "XSIXTEEN-LETTERS-TWENTY-LETTERS-LONG-999999999999AC01",
    "XINV-1           A-1                 000000001050AM14",
    "T00002000001000000001049",
  ]
}

test "with nothing rejected, it has just a header and a trailer" {
  expect write(header, []) == "RACME      00000042\nT00000000000000000000000\n"
}

test "a rejected item of zero cents has its line" {
  item = Item { reference: "INV-1", account: "A-1", amount: 0 }
  expect write(header, [Outcome { item, rejection: :no_open_account }]).lines() == [
    "RACME      00000042",
    "XINV-1           A-1                 000000000000AC01",
    "T00001000000000000000000",
  ]
}
