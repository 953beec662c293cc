# Notes

## Open questions
None. The eight that the owner has decided are at the end.

## Rules that must always hold
1. What's released for an account in any seven days never adds up to more than its limit. Nor does what's accepted for it in any seven days, leaving out withdrawn batches. The days are those of the machine's clock, which has to be right: a wrong clock in either direction can let a limit be spent twice. This holds across a closing, and while an account is closed, its last limit is the one that's meant.
2. An item is rejected only if its account is closed or has no limit, or it doesn't fit in what's left of the limit at its place in the file.
3. A batch whose trailer doesn't match its items is refused whole, and nothing in it is applied.
4. The return file lists exactly the rejected items, in file order, each once. The release file lists exactly the accepted ones in the same way, so together they have each of the batch's items exactly once.
5. A batch is applied once, however often it's sent. Its debits, record and files are saved together or not at all. Its files and summary never change, and nor does its record, but for the decision.
6. A batch's record names the operator who first sent it, and the time at which it was screened. A decision names the operator who first made it, and its time.
7. Only the desk's operators can see or change anything.
8. A decision is final, and is saved whole or not at all, so no batch is both released and withdrawn. It touches no other batch's debits.
9. A client's number belongs to at most one batch that isn't withdrawn.
10. No item that's screened while its account is closed is accepted, even one for zero cents. Only setting a limit opens the account again.
11. Closing an account changes no other account, and no batch.
12. An upload that's retried with its key never makes a second batch, whatever was decided meanwhile. Once an operator's upload with a key has got 200 or 201, that key belongs to that batch for good. It's saved together with a new batch, or not at all.

## Other rules
- A rejected item uses none of the limit, so a smaller item after it can still be accepted.
- An item that brings an account exactly to its limit is accepted.
- On a right clock, a debit stops counting exactly 168 hours after its batch was released, or after it was screened if it's still held then. A withdrawal ends it at once.
- If the machine's clock is set back, an account's time stands still until the clock has caught up, so none of the debits that it already has stops counting early. A new one is dated at the account's time, so it can count after its batch has expired, until that's withdrawn. An account's time is that of its last batch or release, or of when it was first opened or its limit was lowered below the debits on its record. Any other new limit leaves its time and its debits alone, whatever the clock says. So does a closing, and a batch that's screened while it's closed.
- If the clock is set back, an expired batch can show as `held` again. Releasing it still gets 409 `expired` if any of its accounts' time has passed its debit's end, since that room may have been used again.
- Batches that arrive together are screened one after another, in any order, and none has to wait for its accounts to stop changing.
- A batch that arrives during a closing is screened wholly before it or wholly after it.
- A closed account's debits end, and are moved by a release or ended by a withdrawal, just as an open one's are. That shows if it's opened again.
- An upload's file is checked first, then its key, and then its number. So a bad file gets its 422 whatever its key, and `key_reused` comes before `number_used`.
- A full disk refuses only a write that has something to save, and a new key is such a thing. So a repeated decision, or a limit that an open account already has, still gets 200, as a repeated upload does.
- Keys are compared byte for byte, and may be as long as the headers allow.
- A batch may have no items, and an item may be for zero cents.
- A byte order mark at the start of a file is ignored, and the trailer needs no line ending. Nothing may follow it: with even a blank line there, the file is refused, and the error names the line that follows the trailer. That goes for any line in the trailer's layout, whatever its count and total, unless a line before it is malformed.
- Raising a limit, or opening an account again, doesn't bring back an item that was rejected. The client sends it again in a new batch.
- A reason's characters are Unicode code points, and spaces count. A bad reason gets 400 whatever the batch's status, even in a repeat.
- An empty `?status=` is an unknown status, and gets 400.
- A batch from before releases were recorded counts as released when it was screened.

### Decided by the owner
- **A right clock is a condition of running the service,** so it doesn't stop after a jump. It can't tell a clock that jumps forward from time that has passed. While the clock is ahead, held batches expire early, and a batch or a release ends its accounts' debits early, for good, so a limit can be spent twice in a real week. So does lowering a limit below the debits on the account's record. Once the clock is put right, those accounts, and any that were opened meanwhile, keep the wrong date: their debits count until seven days after it, and only a higher limit or a withdrawal makes room. A slow clock that's put right jumps forward too, and ends early the debits that it dated, so that too lets a limit be spent twice.
- **The sizes in README.md are ample, and everything is kept.** Past those sizes a good file is refused, with nothing applied. It goes through if it's split, or once older debits have ended. A decision rewrites its batch's accounts as an upload does, so it can be refused in the same way. When memory is short, any write can get 503 or 507, and on a full disk 507, while `/healthz` may still answer 200. README.md says what to do then.
- **References are compared only within a batch,** since regular collections reuse them. Items that are sent again under another number are debited again if they fit, and the desk then withdraws the second batch.
- **The layout and the reason codes are those in README.md.**
- **A debit counts from the moment that its batch is screened,** and seven days are 168 hours. A release makes it count until 168 hours after the release. The file carries no date, so a client can't date its way around a limit. A weekly batch that comes five minutes before last week's debits end still meets them.
- **A limit can't be lowered below what's used,** only to exactly that. A window that has already ended is judged by the limit that it had then.
- **An item for an account that has no limit is rejected,** with a reason code of its own.
- **An account that's opened again keeps its debits of the last seven days.** If it started afresh, closing and opening it would let a week's limit be spent twice, against rule 1. So a limit below them gets 409 `limit_too_low`, and leaves it closed.
