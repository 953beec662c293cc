// The steps of an upload: its file is checked, then its key, then its number, and it's screened.
import codec
import sha256
import server/attachments
import server/http { Request, SignedIn }
import server/saved_state
import ./bad_file
import ./batch { Batch }
import ./drafts { Draft }
import ./layout
import ./repeats { Receipt }
import ./saving { Files }
import ./state { database, KeyHash }
import ./upload_key

// The store counts each file against an owner's quota. These belong to the desk as a whole, and not
// to the operator who sent them, and main.stet lifts that quota.
const file_owner = "desk"

pub fn receive(operator: SignedIn<Text>, request: Request, file: [u8]) -> Receipt {
  // Nothing is stored or changed until the whole file has been read, and agrees with its trailer.
  claim never uses saved_state.Store except [
    saved_state.Database.read,
    saved_state.Database.upload_folder,
    attachments.create_many,
  ]
  claim before attachments.create_many(_, _, _, contents, _, _) {
    layout.read_batch(file) returned _ and contents.size == 3 and contents[0] == file
  }

  // What's saved is the batch in that file.
  claim before saving.save(_, _, saved, _, _) {
    any layout.read_batch(given) returned found { given == file and found == saved }
  }

  // It takes one try, so nothing that others do meanwhile can keep a batch waiting.
  claim attachments.create_many.calls.size <= 1

  batch = request.compute(() => Frozen.of(bad_file.read_or_refuse(file)))
  key = upload_key.from_request(request)
  finding = database.read(request, state => {
    repeats.look_up(state, operator.id, key, batch.header, codec.hex(sha256.sha256(file)))
  })

  // The disk may be full, so an upload that has nothing to save is answered before any file is
  // written. Any other is looked up again when it's saved.
  match finding {
    :repeat(receipt) => receipt
    :conflict(conflict) => fail conflict.refusal()
    :new_batch | :repeat_with_new_key(_) => screen_and_store(operator, request, file, batch, key)
  }
}

fn screen_and_store(
  operator: SignedIn<Text>,
  request: Request,
  file: [u8],
  batch: Batch,
  key: KeyHash?,
) -> Receipt {
  now = Clock.now()
  (returns, release) = database.read(request, state => drafts.write(state.accounts, batch, now))
  attachments.create_many(
    operator,
    file_owner,
    database.upload_folder(),
    [file, returns.bytes, release.bytes],
    database,
    (state, tx, stored) => {
      [original, stored_returns, stored_release] = stored else panic("all three files are stored")
      files = Files {
        original,
        return_draft: Draft { text: returns, file: stored_returns },
        release_draft: Draft { text: release, file: stored_release },
      }

      saving.save(edit state, edit tx, batch, key, files)
    },
  )
}
