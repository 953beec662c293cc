// Carries out an operator's decision on a batch. Repeating one changes nothing.
import error
import server/saved_state { Tx }
import ./account { Debit }
import ./decision { Explanation, Signature }
import ./ledger { DebitEnded }
import ./state { GeneratedFile, Screened, State }

pub fn release(edit state: State, tx: Tx, id: Str) -> Screened {
  var screened = error.found(state.batches.get(id))
  match screened.status(tx.now) {
    :held => {}
    :released => return screened
    :expired => fail expired()
    :withdrawn => fail error.conflict("the batch has been withdrawn", code: "withdrawn")
  }

  // A batch looks held again if the clock is set back, but its room may have been used meanwhile.
  debits = debits_of(state, id)
  ledger.release(edit state.accounts, debits, tx.now) catch DebitEnded {} { fail expired() }
  screened.decision = :released(Signature { operator: tx.user_id, time: tx.now })
  state.batches.put(id, screened)
  screened
}

fn expired() -> error.Error { error.conflict("the batch has expired", code: "expired") }

pub fn withdraw(edit state: State, tx: Tx, id: Str, reason: Explanation) -> Screened {
  var screened = error.found(state.batches.get(id))
  match screened.status(tx.now) {
    :held | :expired => {}
    :withdrawn => return screened
    :released => fail error.conflict("the batch has been released", code: "released")
  }

  debits = debits_of(state, id)
  ledger.withdraw(edit state.accounts, debits)
  screened.decision = :withdrawn(Signature { operator: tx.user_id, time: tx.now }, reason)
  state.batches.put(id, screened)
  screened
}

// Returns none for a batch that was released by hand.
pub fn released_file(screened: Screened) -> GeneratedFile? {
  match screened.decision {
    :released(_) => screened.release_file
    :released_by_hand => none
    :undecided | :withdrawn(_, _) =>
      fail error.conflict("the batch hasn't been released", code: "not_released")
  }
}

fn debits_of(state: State, id: Str) -> Map<Text, Debit> {
  ledger.debits_in(state.summaries.get(id) else panic("a batch is saved with its summary"))
}
