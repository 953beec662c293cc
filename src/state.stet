// The stored data, and the rules that it follows. Rows are kept in memory, and each change is
// synced to a log on disk before its response is sent.
import server/saved_state { Tx }
import server/store
import ./account { Account }

pub type State { pub accounts: store.Table<Text, Account> = store.Table() }
pub State is store.Tables

pub const database = saved_state.Database<State>.new()

pub State is saved_state.Stored {
  // This runs after every change. If a rule is broken, nothing is saved.
  fn rules(before: State, after: State, edit tx: Tx) {
    State { accounts } = after

    accounts_stay = accounts.all_changes(before.accounts, (_, _, account) => account is not none)
    tx.guard_rule("an account is never removed", accounts_stay)
  }
}
