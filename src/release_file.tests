import ./batch { Amount }
import ./layout
import ./return_file
import ./screening { Reason }

const header = Header { client: "ACME", number: 42 }

test "the release file has the accepted items in order, and its own trailer" {
  widest = Item {
    reference: "SIXTEEN-LETTERS-",
    account: "TWENTY-LETTERS-LONG-",
    amount: 999_999_999_999,
  }

  outcomes = [
    Outcome { item: widest, rejection: none },
    Outcome {
      item: Item { reference: "INV-2", account: "A-1", amount: 7 },
      rejection: :over_limit,
    },
    Outcome { item: Item { reference: "INV-1", account: "A-1", amount: 0 }, rejection: none },
  ]

  expect write(header, outcomes) == """
    HACME      00000042
    DSIXTEEN-LETTERS-TWENTY-LETTERS-LONG-999999999999
    DINV-1           A-1                 000000000000
    T00002000000999999999999

    """
}

test "it reads as an upload, and has just the items that the return file lacks" (
  drawn: List<(Amount, Reason?)>,
) {
  outcomes = List.filled_by(drawn.size, index => {
    (amount, rejection) = drawn[index]
    Outcome { item: Item { reference: "I{index}", account: "A-1", amount }, rejection }
  })

  released = layout.read_batch(write(header, outcomes))
  returns = return_file.write(header, outcomes)
  expect released.header == header
  expect released.items
    == outcomes.map(it => it.item).filter(item => not returns.contains("X{item.reference} "))
  expect released.items.size + returns.lines().size - 2 == outcomes.size
}
