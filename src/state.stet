// The stored data, and the rules that it follows. Rows are kept in memory, and each change is
// synced to a log on disk before its response is sent. Files are kept on disk.
part rules

import server/attachments
import server/saved_state { Tx }
import server/store
import ./account { Account }
import ./batch { Header }
import ./decided_debits
import ./decision { Decision, Signature, Status }
import ./ledger { Accounts }
import ./screening { Totals }
import ./summary { AccountSummary, accepted_in_summary, debit_in }
import ./window

// A return or release file is on disk, unless the draft that was put there had gone stale by the
// time that its batch was screened. Another draft could go stale too, so the record then holds the
// text itself.
pub type GeneratedFile = on_disk(attachments.File) | in_record(Frozen<Text>)

// The record of a batch that has been screened.
pub data Screened {
  header: Header,
  operator: Text,
  screened_at: Moment,
  totals: Totals,
  original: attachments.File,
  return_file: GeneratedFile,
  // These defaults are for the records that were saved before there were decisions. The release
  // file is written when a batch is screened, but only given out once it's released.
  release_file: GeneratedFile? = none,
  decision: Decision = :released_by_hand,
}

pub fn Screened.status(self, now: Moment) -> Status { @decision.status(@screened_at, now) }

pub Screened is store.Row {
  version = 2
  fn upgrade(take old: ScreenedV1) -> Screened {
    Screened {
      header: old.header,
      operator: old.operator,
      screened_at: old.screened_at,
      totals: old.totals,
      original: old.original,
      return_file: :on_disk(old.return_file),
    }
  }
}

// A record as it was saved when every return file was on disk.
data ScreenedV1 {
  header: Header,
  operator: Text,
  screened_at: Moment,
  totals: Totals,
  original: attachments.File,
  return_file: attachments.File,
}

pub ScreenedV1 is store.Row

pub data ScreenedIndexes { client_and_number: store.Index<(Text, Int)> }

ScreenedIndexes is store.Indexes<Text, Screened> {
  fn add_keys(edit self, _id: Text, screened: Screened) {
    // Only a withdrawal frees a batch's number.
    if screened.decision is :withdrawn(_, _) { return }
    @client_and_number.add_unique((screened.header.client, screened.header.number))
  }
}

// An upload's idempotency key is kept as its hash, since it may be longer than a table's key can
// be.
pub type KeyHash = [u8; 32]

pub type State {
  pub accounts: Accounts = store.Table(),
  pub batches: store.Table<Text, Screened, store.InMemory, ScreenedIndexes> = store.Table(),
  // By the batch's id. They can be long, so they're kept apart from the batches' records.
  pub summaries: store.Table<Text, List<AccountSummary>> = store.Table(),
  // By the operator and their key, the id of the batch that its first upload was answered with.
  pub upload_keys: store.Table<(Text, KeyHash), Text> = store.Table(),
}

pub State is store.Tables

pub const database = saved_state.Database<State>.new()

pub State is saved_state.Stored {
  keeps_files = true

  // This runs after every change. If a rule is broken, nothing is saved. The groups are named as in
  // NOTES.md, and rules.stet says what each function means.
  // - Every rule here is proved of every route, and those in `keeps_rule` are also checked as it
  //   runs. The others aren't, since checking a week of debits would slow down a large batch.
  // - The prover only leaves a `proved require` to the routes if it's in this very function.
  fn rules(before: State, after: State, edit tx: Tx) {
    // The seven-day rule
    accounts_kept = tx.keeps_rule("an account is never removed", accounts_stay(before, after))
    proved require accounts_kept
    if not tx.skips_proof {
      spec is_decision = any id: Text { is_decided(before, after, id) }
      proved require is_decision or every id: Text { debits_stay(before, after, id, tx.now) }
      proved require is_decision
        or every id: Text { debits_match_summaries(before, after, id, tx.now) }
      proved require every id: Text { has_dated_debits(before, after, id) }
    }

    // Repeats. The unique index on a batch's client and number does the rest.
    keys_kept =
      tx.keeps_rule("an upload's key is never removed or changed", keys_stay(before, after))
    proved require keys_kept
    keys_owned =
      tx.keeps_rule("a key is its operator's, and has a batch", are_own_keys(before, after, tx))
    proved require keys_owned

    // Records
    batches_kept =
      tx.keeps_rule("only a screened batch's decision changes", batches_stay(before, after))
    proved require batches_kept
    attributed =
      tx.keeps_rule("a record has its own operator and time", is_attributed(before, after, tx))
    proved require attributed
    held = tx.keeps_rule("a new batch is held, and has a release file", start_held(before, after))
    proved require held
    paired = tx.keeps_rule("a record and its summary are saved together", are_paired(before, after))
    proved require paired

    // Decisions
    final = tx.keeps_rule("a decision is final", are_final(before, after))
    proved require final
    in_time =
      tx.keeps_rule("an expired batch is never released", are_in_time(before, after, tx.now))
    proved require in_time
    if not tx.skips_proof {
      proved require every id: Text {
        if is_decided(before, after, id) { debits_match_decision(before, after, id, tx.now) }
      }
    }

    // Closings
    if not tx.skips_proof {
      proved require every id: Text { accepts_nothing_if_closed(before, after, id) }
      proved require every id: Text { closing_changes_nothing_else(before, after, id) }
    }
  }
}
