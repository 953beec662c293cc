// Saves an upload in one change: its batch if that's new, and its key if that is.
import server/attachments
import server/saved_state { Tx }
import ./batch { Batch, Header }
import ./drafts { Draft, has_text }
import ./ledger
import ./release_file
import ./repeats { Receipt }
import ./return_file
import ./screening { Outcome }
import ./state { KeyHash, Screened, State }
import ./summary
import ./upload_key

// What's on disk by the time that an upload is saved.
pub data Files { original: attachments.File, return_draft: Draft, release_draft: Draft }

pub fn save(edit state: State, edit tx: Tx, batch: Batch, key: KeyHash?, files: Files) -> Receipt {
  // Nothing is applied unless the batch is new. A repeat saves at most its key, and a refusal
  // nothing.
  claim if fails { identical(state, old state) }
  claim if succeeds and result.is_repeat {
    identical(state, State { ..old state, upload_keys: state.upload_keys })
  }

  // The receipt is what's stored, and a repeat's is for a file with the same hash.
  claim if succeeds {
    identical(state.batches.row(result.id), some(result.screened))
      and result.screened.header == batch.header
      and result.screened.original.sha256 == files.original.sha256
  }

  // An upload's key belongs to the batch that it's answered with, and no other key changes.
  claim if succeeds {
    match key {
      some(hash) => keyed_id(state, tx.user_id, key) == result.id
        and state.upload_keys.differs_only_at((old state).upload_keys, (tx.user_id, hash))
      none => identical(state.upload_keys, (old state).upload_keys)
    }
  }

  // A key that's been used never makes another batch, whatever has become of its first.
  spec first_id = keyed_id(old state, (old tx).user_id, key)
  claim if first_id is some(id) and (old state).batches.row(id) is some(first) {
    succeeds == (first.header == batch.header and first.original.sha256 == files.original.sha256)
      and if succeeds { result.is_repeat and result.id == id }
  }

  // Otherwise a batch is always saved if its number is free.
  claim if first_id is none and not is_number_used(old state, batch.header) {
    succeeds and not result.is_repeat
  }

  // A new batch's number was free, and it's screened against the accounts as they are in this
  // change. Its files, its debits and its totals all come from those outcomes.
  spec right = ledger.screen((old state).accounts, batch.items, (old tx).now)
  claim if succeeds and not result.is_repeat {
    not is_number_used(old state, batch.header)
      and has_right_files(result.screened, files, batch.header, right)
      and has_right_debits(old state, state, right, tx.now)
      and has_right_totals(state, result, right)
  }

  receipt = match repeats.look_up(state, tx.user_id, key, batch.header, files.original.sha256) {
    :repeat(earlier) => return earlier
    :conflict(conflict) => fail conflict.refusal()
    :repeat_with_new_key(earlier) => earlier
    :new_batch => add_batch(edit state, edit tx, batch, files)
  }

  upload_key.assign(edit state, tx, key, receipt.id)
  receipt
}

fn add_batch(edit state: State, edit tx: Tx, batch: Batch, files: Files) -> Receipt {
  outcomes = ledger.screen(state.accounts, batch.items, tx.now)
  summaries = ledger.debit_accepted(edit state.accounts, outcomes, tx.now)

  id = tx.new_id()
  screened = Screened {
    header: batch.header,
    operator: tx.user_id,
    screened_at: tx.now,
    totals: screening.totals(outcomes),
    original: files.original,
    return_file: files.return_draft.settle(return_file.write(batch.header, outcomes)),
    release_file: files.release_draft.settle(release_file.write(batch.header, outcomes)),
    decision: :undecided,
  }

  state.batches.insert(id, screened)
  state.summaries.insert(id, summaries)
  Receipt { id, screened, is_repeat: false }
}

// The id of the batch that an operator's key belongs to.
spec fn keyed_id(state: State, operator: Str, key: KeyHash?) -> Text? {
  state.upload_keys.row((operator, try key))
}

spec fn is_number_used(state: State, header: Header) -> Bool {
  any id: Text {
    state.batches.row(id) is some(screened)
      and screened.header == header
      and screened.decision is not :withdrawn(_, _)
  }
}

spec fn has_right_files(
  screened: Screened,
  files: Files,
  header: Header,
  right: [Outcome],
) -> Bool {
  identical(screened.original, files.original)
    and has_text(screened.return_file, files.return_draft, return_file.contents(header, right))
    and screened.release_file is some(kept)
    and has_text(kept, files.release_draft, release_file.contents(header, right))
}

spec fn has_right_debits(before: State, after: State, right: [Outcome], now: Moment) -> Bool {
  every id: Text {
    cents = screening.accepted_cents(right, id)
    ledger.is_debited(before.accounts.row(id), after.accounts.row(id), cents, now)
  }
}

spec fn has_right_totals(state: State, receipt: Receipt, right: [Outcome]) -> Bool {
  screening.adds_up(receipt.screened.totals, right, none)
    and state.summaries.row(receipt.id) is some(rows)
    and summary.has_each_account_once(rows, right)
    and rows.all(row => screening.adds_up(row.totals, right, row.account))
}
