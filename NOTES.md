# Notes

## Open questions
None.

## Rules that must always hold
1. **The seven-day rule.** What's released for an account in any seven days never adds up to more than the limit that it has when they end. Nor does what's accepted for it, leaving out withdrawn batches. Seven days are 168 hours by the machine's clock, which has to be right. A closed account keeps its last limit and its debits, so this holds across a closing.
2. **Screening.** An item is rejected only if its account is closed or has no limit, or it doesn't fit in what's left of the limit at its place in the file.
3. **Bad files.** A batch whose trailer doesn't match its items is refused whole, and nothing in it is applied.
4. **Files.** The return file lists exactly the rejected items, and the release file exactly the accepted ones, in file order and each once.
5. **Repeats.** A batch is applied once, however often it's sent. A client's number belongs to at most one batch that isn't withdrawn. Once an operator's upload with a key has got 200 or 201, that key belongs to that batch for good, whatever is decided.
6. **Records.** A batch's debits, record, files and key are saved together or not at all. Its record names the operator who first sent it and the time of its screening, and its decision names who first made it and when. Its files and summary never change, and nor does its record, but for the decision.
7. **Decisions.** A decision is final, and is saved whole or not at all, so no batch is both released and withdrawn. It touches no other batch's debits, and an expired batch is never released.
8. **Closings.** No item that's screened while its account is closed is accepted, even one for zero cents. Only setting a limit opens the account again. Closing it changes no other account, and no batch.
9. **Access.** Only the desk's operators can see or change anything.

## Other rules

### Screening
- An item that brings an account exactly to its limit is accepted. A rejected item uses none of the limit, so a smaller one after it can still be accepted.
- A debit counts from the moment that its batch is screened, since the file carries no date. So a weekly batch that comes five minutes before last week's debits end still meets them.
- A rejected item stays rejected, even if a limit is raised, its account is opened or another batch is withdrawn. The client sends it again in a new batch.
- Batches and closings that arrive together take effect one after another, in any order, each as a whole. No batch has to wait for its accounts to stop changing.
- A closed account is treated as one that has no limit: showing it gets 404, and its row in a new summary has the three limit columns empty. Its debits still end, and are moved or ended by decisions. A limit below them gets 409 `limit_too_low`, and leaves it closed.

### Files
- A batch may have no items, and an item may be for zero cents.
- References are compared only within a batch, since regular collections reuse them. Items that are sent again under another number are debited again if they fit.
- A byte order mark at the start of a file is ignored, and the trailer needs no line ending. A release file has no such mark, and its lines end in LF.
- Nothing may follow a line that's in the trailer's layout, even a blank line. The error names the line that follows, unless an earlier one is malformed.
- In a summary, an account that a spreadsheet might change gets a `'` before it, as in `'007` and `'A-1`, but not `12` or `ACME`.

### Requests
- An upload's file is checked first, then its key, and then its number. A refused upload uses up no key. A withdrawn file is a new batch if it comes with a new key or none.
- Each operator has their own keys, which are compared byte for byte, and may be as long as the headers allow. One that's empty or sent twice gets 400 `odd_key`. The keys of routes other than uploads last 24 hours, and aren't compared with uploads' keys.
- A full disk refuses only a write that has something to save, as a new key is. So a repeated upload or decision, or a limit that an open account already has, still gets 200.
- A reason's characters are Unicode code points, and spaces count. A bad reason gets 400 whatever the batch's status.
- An unknown or empty `?status=` gets 400.
- Asking for the release file of a batch from before decisions gets 404.

### A wrong clock
The service can't tell a jump of the clock from time that has passed, so it doesn't stop for one. Each account has a time of its own, which never goes back. It catches up with the clock when the account is first opened, a batch is screened for it while it's open, one of its debits is released, or its limit is lowered below the debits on its record, and at no other time.
- A jump forward expires held batches early, and an account that then catches up loses its debits early, for good. Putting a slow clock right is such a jump.
- While the clock is behind an account's time, a new debit is dated at that time, and counts for 168 hours from it. Its batch still expires 168 hours after its own `screened_at`.
- After a jump back, an expired batch can show as `held` again. Releasing it still gets 409 `expired` if one of its accounts' time has passed its debit's end, since that room may have been used again.
