// Carries out an operator's decision on a batch. Repeating one changes nothing.
import error
import server/saved_state { Tx }
import ./account { Debit }
import ./decided_debits { DebitEnded }
import ./decision { Explanation, Signature }
import ./state { GeneratedFile, Screened, State }
import ./summary

pub fn release(edit state: State, tx: Tx, id: Str) -> Screened {
  spec before = (old state).batches.row(id)
  claim if succeeds { identical(state.batches.row(id), some(result)) }
  claim if before is some(was) {
    match was.decision {
      :released(_) | :released_by_hand => succeeds and identical(state, old state)
      :withdrawn(_, _) => fails
      :undecided => if succeeds {
        result.decision == :released(Signature { operator: tx.user_id, time: tx.now })
      }
    }
  }

  // An undecided batch is only refused once it has expired, or one of its debits has ended.
  claim if fails and before is some(was) and was.decision is :undecided {
    tx.now - was.screened_at >= 168h or has_ended_debit(old state, id, tx.now)
  }

  var screened = error.found(state.batches.get(id))
  match screened.status(tx.now) {
    :held => {}
    :released => return screened
    :expired => fail expired()
    :withdrawn => fail error.conflict("the batch has been withdrawn", code: "withdrawn")
  }

  // A batch looks held again if the clock is set back, but its room may have been used meanwhile.
  debits = debits_of(state, id)
  decided_debits.move(edit state.accounts, debits, tx.now) catch DebitEnded {} { fail expired() }
  screened.decision = :released(Signature { operator: tx.user_id, time: tx.now })
  state.batches.put(id, screened)
  screened
}

spec fn has_ended_debit(state: State, batch_id: Str, now: Moment) -> Bool {
  state.summaries.row(batch_id) is some(rows) and any id: Text {
    decided_debits.is_too_late(state.accounts.row(id), summary.debit_in(rows, id), now)
  }
}

fn expired() -> error.Error { error.conflict("the batch has expired", code: "expired") }

pub fn withdraw(edit state: State, tx: Tx, id: Str, reason: Explanation) -> Screened {
  claim if succeeds { identical(state.batches.row(id), some(result)) }
  claim if (old state).batches.row(id) is some(was) {
    match was.decision {
      :released(_) | :released_by_hand => fails
      :withdrawn(_, _) => succeeds and identical(state, old state)
      :undecided => succeeds
        and result.decision == :withdrawn(Signature { operator: tx.user_id, time: tx.now }, reason)
    }
  }

  var screened = error.found(state.batches.get(id))
  match screened.status(tx.now) {
    :held | :expired => {}
    :withdrawn => return screened
    :released => fail error.conflict("the batch has been released", code: "released")
  }

  debits = debits_of(state, id)
  decided_debits.end(edit state.accounts, debits)
  screened.decision = :withdrawn(Signature { operator: tx.user_id, time: tx.now }, reason)
  state.batches.put(id, screened)
  screened
}

// Returns none for a batch that was released by hand.
pub fn released_file(screened: Screened) -> GeneratedFile? {
  match screened.decision {
    :released(_) => screened.release_file
    :released_by_hand => none
    :undecided | :withdrawn(_, _) =>
      fail error.conflict("the batch hasn't been released", code: "not_released")
  }
}

fn debits_of(state: State, id: Str) -> Map<Text, Debit> {
  summary.debits_in(state.summaries.get(id) else panic("a batch is saved with its summary"))
}
