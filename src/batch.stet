// A batch of debit items, which can only be made if it agrees with its trailer.
import ./account { AccountId, is_code }

pub type ClientId = Text where is_code(it, 10)
pub type BatchNumber = Int where 0 <= it <= 99_999_999
pub type Reference = Text where is_code(it, 16)
pub type Amount = Int where 0 <= it <= 999_999_999_999

// As many as the count in a trailer can hold.
pub const max_items = 99_999

pub data Header { client: ClientId, number: BatchNumber }
pub data Item { reference: Reference, account: AccountId, amount: Amount }
pub data Trailer { count: Int, total: Int } where 0 <= count <= max_items

pub type Batch {
  pub readonly header: Header,
  pub readonly items: List<Item>,
  pub readonly trailer: Trailer,
}
  claim @trailer.count == @items.size and @trailer.total == @items.sum(item => item.amount)
  claim has_unique_references(@items)

pub spec fn has_unique_references(items: [Item]) -> Bool {
  every later in 0..items.size {
    every earlier in 0..later { items[earlier].reference != items[later].reference }
  }
}

pub type Mismatch =
  | count(stated: Int, actual: Int)
  | total(stated: Int, actual: Int)
  | repeated_reference(index: Size)

pub fn Batch.new(take header: Header, take items: List<Item>, trailer: Trailer) -> Batch {
  claim succeeds
    == (trailer.count == items.size
      and trailer.total == items.sum(item => item.amount)
      and has_unique_references(items))
  claim if succeeds { result.header == header and result.items == items }

  if trailer.count != items.size { fail Mismatch.count(trailer.count, items.size) }
  total = items.sum(item => item.amount)
  if trailer.total != total { fail Mismatch.total(trailer.total, total) }
  if find_repeat(items) is some(index) { fail Mismatch.repeated_reference(index) }
  Batch { header, items, trailer }
}

// Returns the index of the first item whose reference an earlier item has.
fn find_repeat(items: [Item]) -> Size? {
  claim (result is none) == has_unique_references(items)

  var seen = Set<Text>()
  for index, item in items {
    // `seen` has every earlier item's reference, and no other.
    invariant every earlier in 0..index { seen.has(items[earlier].reference) }
    invariant every reference in seen {
      any earlier in 0..index { items[earlier].reference == reference }
    }

    if seen.has(item.reference) { return index }
    seen.add(item.reference)
  }

  none
}
