// An upload's idempotency key, which belongs for good to the batch that it's first answered with.
import error
import sha256
import server/http { Request }
import server/saved_state { Tx }
import ./state { KeyHash, State }

// The library only honors this header in `database.write`. This refuses the same keys as that does.
pub fn from_request(request: Request) -> KeyHash? {
  sent = request.header("idempotency-key") catch error.Error { status: 400, .. } { fail odd_key() }
  key = try sent
  if key.is_empty() { fail odd_key() }
  sha256.sha256(key)
}

fn odd_key() -> error.Error {
  refusal = error.bad_request("must be sent once, and can't be empty", code: "odd_key")
  error.with_field(refusal, "idempotency-key")
}

// Returns the id of the key's batch, or none if there's no key or it's new.
pub fn batch_of(state: State, operator: Str, key: KeyHash?) -> Text? {
  state.upload_keys.get((operator, try key))
}

// Gives a new key to a batch. Does nothing if there's no key.
pub fn assign(edit state: State, tx: Tx, key: KeyHash?, batch_id: Str) {
  if key is some(hash) { state.upload_keys.insert((tx.user_id, hash), batch_id) }
}
