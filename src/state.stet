// The stored data, and the rules that it follows. Rows are kept in memory, and each change is
// synced to a log on disk before its response is sent. Files are kept on disk.
import server/attachments
import server/saved_state { Tx }
import server/store
import ./account { Account }
import ./batch { Header }
import ./decided_debits
import ./decision { Decision, Signature, Status }
import ./ledger { Accounts }
import ./screening { Totals }
import ./summary { AccountSummary, accepted_in_summary, debit_in }
import ./window

// A return or release file is on disk, unless the draft that was put there had gone stale by the
// time that its batch was screened. Another draft could go stale too, so the record then holds the
// text itself.
pub type GeneratedFile = on_disk(attachments.File) | in_record(Frozen<Text>)

// The record of a batch that has been screened.
pub data Screened {
  header: Header,
  operator: Text,
  screened_at: Moment,
  totals: Totals,
  original: attachments.File,
  return_file: GeneratedFile,
  // These defaults are for the records that were saved before there were decisions. The release
  // file is written when a batch is screened, but only given out once it's released.
  release_file: GeneratedFile? = none,
  decision: Decision = :released_by_hand,
}

pub fn Screened.status(self, now: Moment) -> Status { @decision.status(@screened_at, now) }

pub Screened is store.Row {
  version = 2
  fn upgrade(take old: ScreenedV1) -> Screened {
    Screened {
      header: old.header,
      operator: old.operator,
      screened_at: old.screened_at,
      totals: old.totals,
      original: old.original,
      return_file: :on_disk(old.return_file),
    }
  }
}

// A record as it was saved when every return file was on disk.
data ScreenedV1 {
  header: Header,
  operator: Text,
  screened_at: Moment,
  totals: Totals,
  original: attachments.File,
  return_file: attachments.File,
}

pub ScreenedV1 is store.Row

pub data ScreenedIndexes { client_and_number: store.Index<(Text, Int)> }

ScreenedIndexes is store.Indexes<Text, Screened> {
  fn add_keys(edit self, _id: Text, screened: Screened) {
    // Only a withdrawal frees a batch's number.
    if screened.decision is :withdrawn(_, _) { return }
    @client_and_number.add_unique((screened.header.client, screened.header.number))
  }
}

// An upload's idempotency key is kept as its hash, since it may be longer than a table's key can
// be.
pub type KeyHash = [u8; 32]

pub type State {
  pub accounts: Accounts = store.Table(),
  pub batches: store.Table<Text, Screened, store.InMemory, ScreenedIndexes> = store.Table(),
  // By the batch's id. They can be long, so they're kept apart from the batches' records.
  pub summaries: store.Table<Text, List<AccountSummary>> = store.Table(),
  // By the operator and their key, the id of the batch that its first upload was answered with.
  pub upload_keys: store.Table<(Text, KeyHash), Text> = store.Table(),
}

pub State is store.Tables

pub const database = saved_state.Database<State>.new()

pub State is saved_state.Stored {
  keeps_files = true

  // This runs after every change. If a rule is broken, nothing is saved.
  fn rules(before: State, after: State, edit tx: Tx) {
    State { accounts, batches, summaries, upload_keys } = after

    accounts_stay = accounts.all_changes(before.accounts, (_, _, account) => account is not none)
    kept_accounts_stay = tx.keeps_rule("an account is never removed", accounts_stay)
    proved require kept_accounts_stay

    // These are only proved. Checking a week of debits would slow down a large batch.
    if not tx.skips_proof {
      // A debit stays on record for seven days, unless its batch is decided.
      spec is_decision = any id: Text { is_decided(before, after, id) }
      proved require is_decision or every id: Text {
        if before.accounts.row(id) is some(was) {
          accounts.row(id) is some(account) and keeps_debits(was, account, tx.now)
        }
      }

      proved require is_decision
        or every id: Text { debits_match_summaries(before, after, id, tx.now) }

      proved require every id: Text { has_dated_debits(before, after, id) }
      proved require every id: Text {
        if is_decided(before, after, id) { debits_match_decision(before, after, id, tx.now) }
      }

      proved require every id: Text { accepts_nothing_if_closed(before, after, id) }

      // A change that closes an account, or opens it again, changes no other account and no batch.
      proved require every id: Text {
        if ledger.is_closed(accounts, id) != ledger.is_closed(before.accounts, id) {
          accounts.differs_only_at(before.accounts, id)
            and identical(batches, before.batches)
            and identical(summaries, before.summaries)
        }
      }
    }

    records_stay = batches.all_changes(before.batches, (_, old_batch, new_batch) => {
      was = old_batch else return true
      new_batch is some(screened) and screened == Screened { ..was, decision: screened.decision }
    })

    batches_stay = records_stay and summaries.all_old_rows(before.summaries, _ => false)
    kept_batches_stay = tx.keeps_rule("only a screened batch's decision changes", batches_stay)
    proved require kept_batches_stay

    are_final = batches.all_old_rows(before.batches, was => was.decision is :undecided)
    kept_are_final = tx.keeps_rule("a decision is final", are_final)
    proved require kept_are_final

    is_attributed = batches.all_changes(before.batches, (_, old_batch, new_batch) => {
      screened = new_batch else return true
      if old_batch is none {
        screened.operator == tx.user_id and screened.screened_at == tx.now
      } else {
        screened.decision.signature() == Signature { operator: tx.user_id, time: tx.now }
      }
    })

    kept_is_attributed = tx.keeps_rule("a record has its own operator and time", is_attributed)
    proved require kept_is_attributed

    start_held = batches.all_changes(before.batches, (_, old_batch, new_batch) => {
      screened = new_batch else return true
      old_batch is not none
        or (screened.decision is :undecided and screened.release_file is not none)
    })

    kept_start_held = tx.keeps_rule("a new batch is held, and has a release file", start_held)
    proved require kept_start_held

    are_in_time = batches.all_changes(before.batches, (_, _, new_batch) => {
      screened = new_batch else return true
      screened.decision is not :released(_) or tx.now - screened.screened_at < 168h
    })

    kept_are_in_time = tx.keeps_rule("an expired batch is never released", are_in_time)
    proved require kept_are_in_time

    are_paired = batches.all_changes(before.batches, (id, _, _) => summaries.has(id))
      and summaries.all_changes(before.summaries, (id, _, _) => batches.has(id))
    kept_are_paired = tx.keeps_rule("a record and its summary are saved together", are_paired)
    proved require kept_are_paired

    keys_stay = upload_keys.all_old_rows(before.upload_keys, _ => false)
    kept_keys_stay = tx.keeps_rule("an upload's key is never removed or changed", keys_stay)
    proved require kept_keys_stay

    are_own_keys = upload_keys.all_changes(before.upload_keys, (key, _, batch_id) => {
      key.0 == tx.user_id and batches.has(batch_id else return true)
    })

    kept_are_own_keys = tx.keeps_rule("a key is its operator's, and has a batch", are_own_keys)
    proved require kept_are_own_keys
  }
}

// An account's time can't go back, or past the clock, and it ends only the debits that are 168
// hours old.
fn keeps_debits(was: Account, account: Account, now: Moment) -> Bool {
  was.as_of <= account.as_of <= max(was.as_of, now) and every time, cents in was.debits {
    account.as_of - time >= 168h or (account.debits.get(time) else 0) >= cents
  }
}

// An account is debited by just what the change's new summaries say was accepted for it. One that
// doesn't exist yet counts as having a limit of 0.
spec fn debits_match_summaries(before: State, after: State, id: Str, now: Moment) -> Bool {
  accepted = after.summaries.sum_change(before.summaries, rows => accepted_in_summary(rows, id))
  cents = accepted else return false
  account = after.accounts.row(id) else return cents == 0
  window.is_step(before.accounts.row(id) else Account(0, now), account, none, cents, now)
}

// A new summary has each of its debits as it was recorded, so that a decision can find it.
spec fn has_dated_debits(before: State, after: State, batch_id: Str) -> Bool {
  rows = after.summaries.row(batch_id) else return true
  before.summaries.row(batch_id) is not none or every id: Text {
    summary.is_dated(debit_in(rows, id), accepted_in_summary(rows, id), after.accounts.row(id))
  }
}

spec fn accepts_nothing_if_closed(before: State, after: State, batch_id: Str) -> Bool {
  rows = after.summaries.row(batch_id) else return true
  before.summaries.row(batch_id) is not none
    or every row in rows { ledger.is_empty_if_closed(row, before.accounts) }
}

spec fn is_decided(before: State, after: State, batch_id: Str) -> Bool {
  before.batches.row(batch_id) is some(was)
    and after.batches.row(batch_id) is some(screened)
    and screened.decision != was.decision
}

// A decision moves or ends the debits in its batch's summary, and its change does nothing else.
spec fn debits_match_decision(before: State, after: State, batch_id: Str, now: Moment) -> Bool {
  rows = before.summaries.row(batch_id) else return false
  screened = after.batches.row(batch_id) else return false
  after.batches.differs_only_at(before.batches, batch_id) and every id: Text {
    was = before.accounts.row(id)
    account = after.accounts.row(id)
    if screened.decision is :withdrawn(_, _) {
      decided_debits.ends_debit(was, account, debit_in(rows, id))
    } else {
      decided_debits.moves_debit(was, account, debit_in(rows, id), now)
    }
  }
}
