import ./batch { Item }
import ./ledger { SmallAmount, day_ms, opened_accounts }
import ./summary

type Step = Int where -3 <= it <= 7
type Event = screened(SmallAmount) | released(u8) | withdrawn(u8) | clock_moved(Step)

// An accepted debit, and the day that it counts from.
data Entry { debits: Map<Text, Debit>, cents: Int, day: Int, is_decided: Bool = false }

// In the model, each batch has an entry of its own, and the account's day never goes back.
test "a decision changes only its own debit, even while the clock goes back and forth" (
  events: List<Event>,
) {
  var accounts = opened_accounts(), entries = List<Entry>(), clock = 0, day = 0
  for event in events {
    now = Moment.from_ms(clock * day_ms)
    match event {
      :clock_moved(days) => clock += days
      :screened(amount) => {
        outcomes = ledger.screen(accounts, [Item { reference: "R", account: "L", amount }], now)
        debits = summary.debits_in(ledger.debit_accepted(edit accounts, outcomes, now))
        day = max(day, clock)
        if not debits.is_empty() { entries.push(Entry { debits, cents: amount, day }) }
      }
      :released(index) => {
        edit entry = entries.get(index % 4) else continue
        if entry.is_decided { continue }
        if max(day, clock) - entry.day >= 7 {
          expect move(edit accounts, entry.debits, now) fails DebitEnded {}
        } else {
          move(edit accounts, entry.debits, now)
          day = max(day, clock)
          entry = Entry { ..entry, day, is_decided: true }
        }
      }
      :withdrawn(index) => {
        edit entry = entries.get(index % 4) else continue
        if entry.is_decided { continue }
        end(edit accounts, entry.debits)
        entry = Entry { ..entry, cents: 0, is_decided: true }
      }
    }

    expect accounts.get("L")?.used() == entries.filter(it => day - it.day < 7).sum(it => it.cents)
  }
}
