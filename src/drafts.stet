// A file has to be on disk before the change that refers to it, so a batch's return and release
// files are drafted before it's saved. Another batch, a decision, a new limit, a closing or the
// passing of time may make a draft wrong meanwhile.
import server/attachments
import ./batch { Batch }
import ./ledger { Accounts }
import ./release_file
import ./return_file
import ./state { GeneratedFile }

// Returns the texts of the return file and the release file, if the batch were screened now.
pub fn write(accounts: Accounts, batch: Batch, now: Moment) -> (Text, Text) {
  outcomes = ledger.screen(accounts, batch.items, now)
  (return_file.write(batch.header, outcomes), release_file.write(batch.header, outcomes))
}

// `file` is the stored file that has `text`.
pub data Draft { text: Str, file: attachments.File }

// Returns what a record should hold, once the right text is known.
pub fn Draft.settle(self, take right_text: Text) -> GeneratedFile {
  if right_text == @text { :on_disk(@file) } else { :in_record(Frozen.of(right_text)) }
}

// Whether `kept` has the right text, and is the draft's file if that has it.
pub spec fn has_text(kept: GeneratedFile, draft: Draft, right_text: [u8]) -> Bool {
  match kept {
    :on_disk(file) => identical(file, draft.file) and draft.text == right_text
    :in_record(text) => text.value == right_text and draft.text != right_text
  }
}
