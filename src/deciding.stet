// Carries out an operator's decision on a batch. Repeating one changes nothing.
import error
import server/saved_state { Tx }
import ./account { Debit }
import ./decision { Explanation, Signature }
import ./ledger
import ./state { Screened, State }

pub fn withdraw(edit state: State, tx: Tx, id: Str, reason: Explanation) -> Screened {
  var screened = error.found(state.batches.get(id))
  match screened.status(tx.now) {
    :held | :expired => {}
    :withdrawn => return screened
    :released => fail error.conflict("the batch has been released", code: "released")
  }

  debits = debits_of(state, id)
  ledger.withdraw(edit state.accounts, debits)
  screened.decision = :withdrawn(Signature { operator: tx.user_id, time: tx.now }, reason)
  state.batches.put(id, screened)
  screened
}

fn debits_of(state: State, id: Str) -> Map<Text, Debit> {
  ledger.debits_in(state.summaries.get(id) else panic("a batch is saved with its summary"))
}
