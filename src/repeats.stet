// Tells whether an upload is new, repeats an earlier batch or conflicts with one.
import error
import ./batch { Header }
import ./state { KeyHash, Screened, State }
import ./upload_key

// A repeat is a file that had been screened already, so nothing was applied this time.
pub data Receipt { id: Text, screened: Screened, is_repeat: Bool }

pub type Conflict = key_reused | number_used

pub fn Conflict.refusal(self) -> error.Error {
  match self {
    :key_reused => error.conflict("the key was used for another file", code: "key_reused")
    :number_used =>
      error.conflict("the client has sent another file with this number", code: "number_used")
  }
}

// A plain repeat and a conflict have nothing to save.
pub type Finding = new_batch | repeat(Receipt) | repeat_with_new_key(Receipt) | conflict(Conflict)

// Looks for the batch that has the upload's key, or else its number.
pub fn look_up(
  state: State,
  operator: Str,
  key: KeyHash?,
  header: Header,
  file_hash: Str,
) -> Finding {
  if upload_key.batch_of(state, operator, key) is some(id) {
    screened = state.batches.get(id) else panic("a key has a batch")
    if screened.header != header or screened.original.sha256 != file_hash {
      return :conflict(:key_reused)
    }

    return :repeat(Receipt { id, screened, is_repeat: true })
  }

  (id, screened) = state.batches.find(it => it.client_and_number, (header.client, header.number))
    else return :new_batch
  if screened.original.sha256 != file_hash { return :conflict(:number_used) }
  receipt = Receipt { id, screened, is_repeat: true }
  if key is none { :repeat(receipt) } else { :repeat_with_new_key(receipt) }
}
