# Reviews

## 2027-01-07, of 94e00af

**No bug found.**

### What I tried

On the built server:
- Odd input: line endings, byte order marks, UTF-16, signed amounts, a file cut short or doubled, its own return and release files, and odd accounts, limits, reasons and queries. Strangers, bad token settings, and repeats by another operator.
- Twelve callers who uploaded, decided, closed and reopened at once, through eight kills. No answered batch or decision was lost. The return and release files of the 5,091 batches agreed with their uploads and summaries, and the accounts' totals with the batches.
- Twenty batches of 99,999 accounts at once, with a closing among them, then a release racing a withdrawal for each, and a kill. Every record and download was the same afterwards.
- Size: 10,000 batches on one account, a list by status over 210,000 batches (0.04 s), and full-size batches until the 129th got 413, as README.md says. Releases and withdrawals still worked then.
- Stored files that were cut, altered or removed (503, and never wrong bytes), a log that was cut or replaced while in use, data behind a link, and a second server on the same data.

On a simulated clock: a release for a closed account in the batch's last second, reopening it just before that debit ends, downloads after 400 days, and a clock that's fast or slow.

### Gaps for the owner to decide

Each is named in README.md or NOTES.md, or is the store's own way. The owner has already accepted the causes of 1 to 3.

1. **A fast clock lets a limit be spent twice.** A-1 has a limit of 10000, and 10000 is released. The clock jumps 169 hours ahead, another 10000 is screened, and the clock is put right. That batch is released too, with no warning.
2. **After a slow clock, an `expired` batch can still use up the limit,** though README.md's table of statuses says that it doesn't count. A-1 has used 1 cent. The clock goes back 200 hours, 9999 is accepted, and the clock is put right. That batch is `expired` at once, yet an item of 1 cent gets AM14 until it's withdrawn.
3. **When memory is short, a batch that was taken may not be decidable.** With `STET_MEMORY=600M`, the 65th batch for 30,000 accounts got 507. After a restart, releasing or withdrawing such a batch got 503, and so did a large upload, where NOTES.md only mentions 507. Small batches still went through, and a second restart cleared it. A held batch's 168 hours run on meanwhile.
4. **A late repeat brings back a withdrawn batch.** A file is screened and withdrawn, and then a retry sends it again. It gets 201 and uses the limit again, and the corrected file gets 409 `number_used` until there's a second withdrawal.
5. **A log that's cut short after a crash loses answered changes, and the server still starts.** After a kill, I cut 900 bytes off the log. A batch and a release were gone, and the batch's room was free again. Only the server's log said so.
6. **An account can't be opened again below its week's debits.** A-1 has used 10000 and is closed. A limit of 5 gets 409 `limit_too_low`. That's the open question in NOTES.md, and rule 1 needs it.

### What's called proved

In a scratch copy, `stet prove` still passed with all of these slips at once: the withdrawal route released the batch, `PUT` didn't save an existing account's new limit, a resent file got 409, an empty batch was refused, a batch of seven items panicked, and codes could have lower-case letters. The program has none of them, but README.md didn't say plainly that those are left to the tests. The next commit corrects it.
