// Takes an uploaded batch: reads it, screens it, and saves the result with its files.
import codec
import sha256
import server/attachments
import server/http { Request, SignedIn }
import server/saved_state { Tx }
import ./bad_file
import ./batch { Batch, Header }
import ./layout
import ./ledger
import ./release_file
import ./repeats { Receipt }
import ./return_file
import ./screening
import ./state { database, GeneratedFile, KeyHash, Screened, State }
import ./summary
import ./upload_key

pub fn receive(operator: SignedIn<Text>, request: Request, file: [u8]) -> Receipt {
  // Nothing is stored or changed until the whole file has been read, and agrees with its trailer.
  claim never uses saved_state.Store except [
    saved_state.Database.read,
    saved_state.Database.upload_folder,
    attachments.create_many,
  ]
  claim before attachments.create_many(_, _, _, contents, _, _) {
    layout.read_batch(file) returned _ and contents.size == 3 and contents[0] == file
  }

  // What's saved is the batch in that file.
  claim before save(_, _, saved, _, _, _, _) {
    any layout.read_batch(given) returned found { given == file and found == saved }
  }

  // It takes one try, so nothing that others do meanwhile can keep a batch waiting.
  claim attachments.create_many.calls.size <= 1

  batch = request.compute(() => Frozen.of(bad_file.read_or_refuse(file)))
  key = upload_key.from_request(request)

  // The disk may be full, so an upload that has nothing to save is answered before any file is
  // written. Any other is looked up again when it's saved.
  finding = database.read(request, state => {
    repeats.look_up(state, operator.id, key, batch.header, codec.hex(sha256.sha256(file)))
  })

  match finding {
    :repeat(receipt) => return receipt
    :conflict(conflict) => fail conflict.refusal()
    :new_batch | :repeat_with_new_key(_) => {}
  }

  // A file has to be on disk before the change that refers to it, so the return and release files
  // are drafted first. Another batch, a decision, a new limit or the passing of time may make the
  // drafts wrong meanwhile.
  now = Clock.now()
  (returns, release) = database.read(request, state => {
    outcomes = ledger.screen(state.accounts, batch.items, now)
    (return_file.write(batch.header, outcomes), release_file.write(batch.header, outcomes))
  })

  attachments.create_many(
    operator,
    "desk",
    database.upload_folder(),
    [file, returns.bytes, release.bytes],
    database,
    (state, tx, files) => {
      return_draft = Draft { text: returns, file: files[1] }
      release_draft = Draft { text: release, file: files[2] }
      save(edit state, edit tx, batch, key, files[0], return_draft, release_draft)
    },
  )
}

// `file` is the stored file that has `text`.
data Draft { text: Str, file: attachments.File }

// Whether `kept` has the right text, and is the draft's file if that has it.
spec fn has_text(kept: GeneratedFile, draft: Draft, right_text: [u8]) -> Bool {
  match kept {
    :on_disk(file) => identical(file, draft.file) and draft.text == right_text
    :in_record(text) => text.value == right_text and draft.text != right_text
  }
}

fn keep(take text: Text, draft: Draft) -> GeneratedFile {
  if text == draft.text { :on_disk(draft.file) } else { :in_record(Frozen.of(text)) }
}

spec fn is_number_used(state: State, header: Header) -> Bool {
  any id: Text {
    state.batches.row(id) is some(screened)
      and screened.header == header
      and screened.decision is not :withdrawn(_, _)
  }
}

// The id of the batch that an operator's key belongs to.
spec fn keyed_id(state: State, operator: Str, key: KeyHash?) -> Text? {
  state.upload_keys.row((operator, try key))
}

fn save(
  edit state: State,
  edit tx: Tx,
  batch: Batch,
  key: KeyHash?,
  original: attachments.File,
  return_draft: Draft,
  release_draft: Draft,
) -> Receipt {
  // Nothing is applied unless the batch is new. A repeat saves at most its key, and a refusal
  // nothing.
  claim if fails { identical(state, old state) }
  claim if succeeds and result.is_repeat {
    identical(state, State { ..old state, upload_keys: state.upload_keys })
  }

  // An upload's key belongs to the batch that it's answered with, and no other key changes.
  claim if succeeds {
    match key {
      some(hash) => keyed_id(state, tx.user_id, key) == result.id
        and state.upload_keys.differs_only_at((old state).upload_keys, (tx.user_id, hash))
      none => identical(state.upload_keys, (old state).upload_keys)
    }
  }

  // A key that's been used never makes another batch, whatever has become of its first.
  spec first_id = keyed_id(old state, (old tx).user_id, key)
  claim if first_id is some(id) and (old state).batches.row(id) is some(first) {
    succeeds == (first.header == batch.header and first.original.sha256 == original.sha256)
      and if succeeds { result.is_repeat and result.id == id }
  }

  // It isn't new if its client's number belongs to a batch that isn't withdrawn.
  claim if succeeds and not result.is_repeat { not is_number_used(old state, batch.header) }

  // A new batch is screened against the accounts as they are in this change. Its files, its debits
  // and its record all come from those outcomes.
  spec right = ledger.screen((old state).accounts, batch.items, (old tx).now)
  claim if succeeds and not result.is_repeat {
    has_text(result.screened.return_file, return_draft, return_file.contents(batch.header, right))
      and result.screened.release_file is some(kept)
      and has_text(kept, release_draft, release_file.contents(batch.header, right))
  }

  claim if succeeds and not result.is_repeat {
    every id: Text {
      ledger.is_debited(
        (old state).accounts.row(id),
        state.accounts.row(id),
        screening.accepted_cents(right, id),
        tx.now,
      )
    }
  }

  claim if succeeds and not result.is_repeat {
    result.screened.header == batch.header
      and screening.adds_up(result.screened.totals, right, none)
      and state.summaries.row(result.id) is some(rows)
      and summary.has_each_account_once(rows, right)
      and rows.all(row => screening.adds_up(row.totals, right, row.account))
      and identical(result.screened.original, original)
  }

  // The receipt is what's stored, and a repeat's is for a file with the same hash.
  claim if succeeds {
    identical(state.batches.row(result.id), some(result.screened))
      and result.screened.header == batch.header
      and result.screened.original.sha256 == original.sha256
  }

  // A new batch is always saved, unless its key has been used.
  claim if first_id is none and not is_number_used(old state, batch.header) {
    succeeds and not result.is_repeat
  }

  header = batch.header
  match repeats.look_up(state, tx.user_id, key, header, original.sha256) {
    :repeat(receipt) => return receipt
    :conflict(conflict) => fail conflict.refusal()
    :repeat_with_new_key(receipt) => {
      upload_key.assign(edit state, tx, key, receipt.id)
      return receipt
    }
    :new_batch => {}
  }

  outcomes = ledger.screen(state.accounts, batch.items, tx.now)
  summaries = ledger.debit_accepted(edit state.accounts, outcomes, tx.now)

  id = tx.new_id()
  screened = Screened {
    header,
    operator: tx.user_id,
    screened_at: tx.now,
    totals: screening.totals(outcomes),
    original,
    return_file: keep(return_file.write(header, outcomes), return_draft),
    release_file: keep(release_file.write(header, outcomes), release_draft),
    decision: :undecided,
  }

  state.batches.insert(id, screened)
  state.summaries.insert(id, summaries)
  upload_key.assign(edit state, tx, key, id)
  Receipt { id, screened, is_repeat: false }
}
