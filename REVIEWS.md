# Reviews

## 2027-01-07, of 94e00af

**No bug found.**

### What I tried

On the built server:
- Odd input: line endings, byte order marks, UTF-16, signed amounts, a file cut short or doubled, its own return and release files, and odd accounts, limits, reasons and queries. Strangers, bad token settings, and repeats by another operator.
- Twelve callers who uploaded, decided, closed and reopened at once, through eight kills. No answered batch or decision was lost. The return and release files of the 5,091 batches agreed with their uploads and summaries, and the accounts' totals with the batches.
- Twenty batches of 99,999 accounts at once, with a closing among them, then a release racing a withdrawal for each, and a kill. Every record and download was the same afterwards.
- Size: 10,000 batches on one account, a list by status over 210,000 batches (0.04 s), and full-size batches until the 129th got 413, as README.md says. Releases and withdrawals still worked then.
- Stored files that were cut, altered or removed (503, and never wrong bytes), a log that was cut or replaced while in use, data behind a link, and a second server on the same data.

On a simulated clock: a release for a closed account in the batch's last second, reopening it just before that debit ends, downloads after 400 days, and a clock that's fast or slow.

### Gaps for the owner to decide

Each is named in README.md or NOTES.md, or is the store's own way. The owner has already accepted the causes of 1 to 3.

1. **A fast clock lets a limit be spent twice.** A-1 has a limit of 10000, and 10000 is released. The clock jumps 169 hours ahead, another 10000 is screened, and the clock is put right. That batch is released too, with no warning.
2. **After a slow clock, an `expired` batch can still use up the limit,** though README.md's table of statuses says that it doesn't count. A-1 has used 1 cent. The clock goes back 200 hours, 9999 is accepted, and the clock is put right. That batch is `expired` at once, yet an item of 1 cent gets AM14 until it's withdrawn.
3. **When memory is short, a batch that was taken may not be decidable.** With `STET_MEMORY=600M`, the 65th batch for 30,000 accounts got 507. After a restart, releasing or withdrawing such a batch got 503, and so did a large upload, where NOTES.md only mentions 507. Small batches still went through, and a second restart cleared it. A held batch's 168 hours run on meanwhile.
4. **A late repeat brings back a withdrawn batch.** A file is screened and withdrawn, and then a retry sends it again. It gets 201 and uses the limit again, and the corrected file gets 409 `number_used` until there's a second withdrawal.
5. **A log that's cut short after a crash loses answered changes, and the server still starts.** After a kill, I cut 900 bytes off the log. A batch and a release were gone, and the batch's room was free again. Only the server's log said so.
6. **An account can't be opened again below its week's debits.** A-1 has used 10000 and is closed. A limit of 5 gets 409 `limit_too_low`. That's the open question in NOTES.md, and rule 1 needs it.

### What's called proved

In a scratch copy, `stet prove` still passed with all of these slips at once: the withdrawal route released the batch, `PUT` didn't save an existing account's new limit, a resent file got 409, an empty batch was refused, a batch of seven items panicked, and codes could have lower-case letters. The program has none of them, but README.md didn't say plainly that those are left to the tests. The next commit corrects it.

## 2027-01-07, a second review, of 77c36fe

**No bug found.** The code is the same as above, so I looked where that review didn't.

### What I tried

On the built server:
- Upgrades from real builds of 213c951, 45997a2 and 59328af, each directly and all in turn, after a stop and after a kill. Records, files, totals and used numbers were kept. Going back, no earlier build started on data with a closing, or with a batch that it couldn't read, and this one could still start afterwards.
- Uploads that were chunked, pipelined, compressed or cut off. `HEAD`, resumed and conditional downloads, idempotency keys, very long paths, limits such as `1e4`, the largest limit and total, accounts that look like numbers or formulas in the summary, and README.md's example.
- Sixteen callers who uploaded and decided through shutdowns, a 40 s freeze, too few file descriptors, refused disk writes and dropped connections. Nothing that was answered was lost, no refused upload was applied, and the files and totals of the 4,468 batches agreed. Four copies of the data, taken while it was in use, all started and had every original.
- Size: 100 full-size batches at once (39 were taken, and 61 got 503 with nothing applied), and 60 full-size summaries at once. Past the size at which README.md says that a full batch is refused, halves went through, and a full batch could still be released with 215 debits on each of its accounts. The data took 29 GB by then, and I never got a decision refused for its size.

In simulation: random steps on a clock that goes both ways by days, and back by seconds, paging while statuses change, old data through a month of restarts, and a full disk.

### More gaps for the owner to decide

Each is named in NOTES.md, adds to a gap above, or is the store's own way.

7. **A slow clock lets a limit be spent twice too.** A-1 has a limit of 10000, and has been idle for a month. The clock goes back 200 hours, 10000 is screened and released, and the clock is put right. Another 10000 is screened and released at once, with no warning (simulated). NOTES.md gives the cause, but its rule 1 and README.md only name a clock that runs ahead as what breaks the seven-day rule.
8. **On a full disk, an account can't be closed, and `/healthz` still answers 200.** Closing, releasing and withdrawing all get 507, and so does resending a file that was already screened (simulated). Nothing changes, so a closing has to be sent again before uploads resume, or that account's items are accepted.
9. **Restarting doesn't always clear gap 3.** With `STET_MEMORY=300M` filled, releasing or withdrawing a batch for 5,000 accounts got 507, and then 503 after each of two restarts. Closing an account still worked.
10. **An `Idempotency-Key` doesn't prevent gap 4.** Limits, closings and withdrawals honor that header, but uploads ignore it. A withdrawn file that's retried with its first key gets 201, and is debited again.
11. **A closing waits its turn behind uploads.** Sent 4 s after those 100 full-size batches, it took 26 s to get its 204.
