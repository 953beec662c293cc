// An account, and its limit.
import server/store

// Codes have no lower-case letters, so that one account can't be spelled in two ways.
pub fn is_code(text: Str, max_size: Int) -> Bool {
  1 <= text.size <= max_size and text.bytes.all(byte => byte is 'A'..='Z' | '0'..='9' | '-')
}

pub type AccountId = Text where is_code(it, 20)

// As much as the total in a batch's trailer can hold.
pub type Cents = Int where 0 <= it <= 999_999_999_999_999_999

pub type Account { pub readonly limit: Cents }
pub Account is store.Row

pub fn Account.new(limit: Cents) -> Account { Account { limit } }
