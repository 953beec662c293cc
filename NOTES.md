# Notes

## Open questions
- **Can the machine's clock be trusted never to run ahead?** Rule 1 rests on that, since the service can't tell a clock that jumps forward from time that has passed. While the clock is ahead, a batch ends its accounts' debits early, for good, so a limit can be spent twice in a real week. So does lowering a limit below the debits on the account's record. Once the clock is put right, those accounts, and any that were opened meanwhile, keep the wrong date: their debits count until seven days after it, and only a higher limit makes room. A slow clock that's put right jumps forward too, and ends early the debits that it dated. Should the service refuse to work after a large jump, until an operator confirms the date?
- **How much does the desk screen, and how long must it keep it?** A batch rewrites the week's debits of each of its accounts, so a good file is refused once those are too many for the server's memory, with nothing applied. README.md has the sizes. It goes through if it's split, or once older debits have ended. Nothing is ever deleted either, so memory fills up in the end, and then every batch gets 507. If the desk comes near those sizes, debits need a table of their own, and old batches have to move to disk or be removed.
- **Should an item be rejected if an earlier batch had its reference?** We only compare references within a batch. So items that are sent again under another batch number are debited again, if they fit.
- **What is the desk's layout?** SPEC.md names its parts but not its columns. The layout in README.md is ours, and so are the reason codes.
- **When does a debit happen?** We take the moment that its batch is screened, and seven days are 168 hours. The file carries no date, so a client can't date its way around a limit. A weekly batch that comes five minutes earlier than last week's still meets last week's debits.
- **May a limit be lowered below what the last seven days have used?** We refuse that, since the account would then be over its limit. It can be lowered to exactly what's used. A window that has already ended is judged by the limit that it had then.
- **What happens to an item for an account that has no limit?** It's rejected, with a reason code of its own.

## Rules that must always hold
1. An account's accepted debits in any seven days never add up to more than its limit. The days are those of the machine's clock, which must never run ahead.
2. An item is rejected only if its account has no limit, or it doesn't fit in what's left of the limit at its place in the file.
3. A batch whose trailer doesn't match its items is refused whole, and nothing in it is applied.
4. The return file lists exactly the rejected items, in file order, each once.
5. A batch is applied once, however often it's sent. Its debits, record and files are saved together or not at all, and its record and files never change.
6. A batch's record names the operator who first sent it, and the time at which it was screened.
7. Only the desk's operators can see or change anything.

## Other rules
- A rejected item uses none of the limit, so a smaller item after it can still be accepted.
- An item that brings an account exactly to its limit is accepted.
- A debit stops counting exactly 168 hours after it was accepted.
- If the machine's clock is set back, an account's time stands still until the clock has caught up, so none of its debits stops counting early. An account's time is that of its last batch, or of when it was opened or its limit was lowered below the debits on its record. Any other new limit leaves its time and its debits alone, whatever the clock says.
- Batches that arrive together are screened one after another, in any order, and none has to wait for its accounts to stop changing.
- A batch may have no items, and an item may be for zero cents.
- A byte order mark at the start of a file is ignored, and the trailer needs no line ending. Nothing may follow it: with even a blank line there, the file is refused, and the error says that the trailer's line should have an item.
- Raising a limit doesn't bring back an item that was rejected. The client sends it again in a new batch.
