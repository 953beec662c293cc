# Debit Batch Screener

An HTTP service that screens batches of debits against each account's rolling seven-day limit. It takes a batch's items in file order, and rejects each one that would breach its account's limit. It keeps the batch, a return file of the rejected items, and a summary for each account. An operator then releases the batch, which gives a release file of the accepted items, or withdraws it. NOTES.md has the decisions that SPEC.md left open.

## Running it

    stet build
    export TOKEN=$(od -An -N16 -tx1 /dev/urandom | tr -d ' ')
    OPERATOR_TOKENS=ann:$TOKEN tmp/main &

`OPERATOR_TOKENS` lists the operators, as `name:token` pairs with commas between them. `HOST` (127.0.0.1), `PORT` (8080) and `DATA` (data) say where it listens and keeps its data.

**Keep the machine's clock right.** A clock that's wrong in either direction can let a limit be spent twice. A fast one ends debits early, and a slow one dates them too early, so that they end early once it's put right. NOTES.md has the details.

Give an account a limit of $100, and screen a batch of $70, $80 and $30:

    desk() { curl -s -H "Authorization: Bearer $TOKEN" "$@"; }
    desk -X PUT 127.0.0.1:8080/accounts/A-1 --json '{"limit_cents": 10000}'
    printf '%s\n' \
      'HACME      00000001' \
      'DINV-1           A-1                 000000007000' \
      'DINV-2           A-1                 000000008000' \
      'DINV-3           A-1                 000000003000' \
      'T00003000000000000018000' |
      desk 127.0.0.1:8080/batches --data-binary @- > /tmp/batch.json
    ID=$(cut -d '"' -f 4 /tmp/batch.json)
    desk 127.0.0.1:8080/batches/$ID/return
    desk 127.0.0.1:8080/batches/$ID/summary

The return file is:

    RACME      00000001
    XINV-2           A-1                 000000008000AM14
    T00001000000000000008000

Release the batch, and download the other two items:

    desk -X POST 127.0.0.1:8080/batches/$ID/release
    desk 127.0.0.1:8080/batches/$ID/release

## Routes

| Route | What it does |
|-|-|
| `PUT /accounts/:id` | Sets `limit_cents`, and opens the account if it's new or closed. 409 `limit_too_low` if the last seven days have used more |
| `GET /accounts/:id` | Shows the limit, and how much of it is used and available |
| `DELETE /accounts/:id` | Closes the account at once, and answers 204. 404 if it was never opened, or is closed already |
| `POST /batches` | Screens the file in the body, and answers 201 with its record |
| `GET /batches` | Lists the records, newest first. Pass a page's `next` as `?from=`, and its size as `?limit=` (1 to 200). `?status=held`, or another status, lists only those |
| `GET /batches/:id` | Shows a record: the client, number, operator, time and totals, and `status`, `decided_by`, `decided_at` and `reason` |
| `GET /batches/:id/original` | Downloads the file as it was uploaded |
| `GET /batches/:id/return` | Downloads the return file |
| `GET /batches/:id/summary` | Downloads the batch's totals for each account, as CSV for a spreadsheet. An account that it might change gets a `'` before it, as in `'007` and `'A-1`, but not `12` or `ACME` |
| `POST /batches/:id/release` | Releases a held batch, and answers with its record. 409 `expired` or `withdrawn` |
| `GET /batches/:id/release` | Downloads the release file. 409 `not_released` |
| `POST /batches/:id/withdraw` | Withdraws a held or expired batch, given a `reason` of 1 to 200 characters, and answers with its record. 409 `released` |
| `GET /healthz` | Says whether it's ready. Only this needs no token |

A bad file gets 422, with the error `malformed`, `count_mismatch`, `total_mismatch` or `repeated_reference`, and nothing of it is kept. One over 6 MB gets 413.

A batch is known by its client and number. The very same file gets 200 and the first record, so it's safe to send it again. That holds on a full disk too, unless it comes with a new key, which has to be saved. Another file with that client and number gets 409 `number_used`. Only a withdrawal frees the number, and the next file with it is then a new batch, even if it's the same file, unless it comes with a key that's been used.

**Send each upload with an `Idempotency-Key` header of its own, and retry with the same one,** so that a late retry can't bring back a withdrawn batch. Once an upload with a key has got 200 or 201, the same file with that key gets 200 and that batch's record as it now stands, and nothing is applied. Another good file with that key gets 409 `key_reused`. A refused upload uses up no key, and a key that's empty or sent twice gets 400 `odd_key`.

Each operator has their own keys. **An upload's key never expires,** and outlasts a restart. The other routes' keys last 24 hours, and aren't compared with uploads' keys. An earlier build kept no upload's key, and won't start on data that has one.

## A batch's status

| Status | When | Its accepted items count against their limits |
|-|-|-|
| `held` | From its screening | Yes |
| `expired` | If it's still held 168 hours later | No, unless the clock has been wrong (below) |
| `released` | Once an operator releases it. Nothing is screened again | Until 168 hours after the release |
| `withdrawn` | Once an operator withdraws it. What other batches had rejected stays rejected | No |

**An expired batch can still count if the clock was behind an account's time when the batch was screened.** That happens when the clock has been set back, whether it went slow or a fast one was put right. An account's time never goes back, so the debit is dated at that later time and counts for 168 hours from it, while the batch expires 168 hours after its own `screened_at`. Withdrawing the batch makes room at once.

Any operator may decide any batch. A decision is final, and repeating it gets 200 and changes nothing.

Batches from before there were decisions were released by hand. They show as `released`, with the other three fields null, their debits end 168 hours after their screening, and asking for their release file gets 404. An earlier build won't start on data that this one has added a batch to, so back it up before you upgrade.

## A closed account

A closed account is treated as one that has no limit. Showing it gets 404, each item that's screened for it gets `AC01`, and its row in that batch's summary has the three limit columns empty. Earlier batches stay as they were, and can still be released or withdrawn, so to turn away a held batch's items for it, withdraw the batch and upload it again.

Setting a limit opens it again. Its debits of the last seven days still count then, so a limit below them gets 409 `limit_too_low`, and it stays closed. An earlier build won't start on data in which an account has been closed.

## The layout

A batch is a header, up to 99,999 items and a trailer. Lines are ASCII, have exactly these widths, and end in LF or CR LF.

| Line | Column 1 | Then, with each field's width |
|-|-|-|
| Header | `H` | client (10), batch number (8) |
| Item | `D` | reference (16), account (20), amount in cents (12) |
| Trailer | `T` | count of items (5), total in cents (18) |

Numbers are digits, padded with zeros on the left. A client, a reference or an account is capitals, digits and hyphens, padded with spaces on the right. No two items in a batch may have the same reference.

A return file has the batch's header with `R` for `H`, each rejected item with `X` for `D` and a reason code after it, and a trailer for those items. `AM14` means that the item would breach the limit, and `AC01` that the account is closed or has no limit.

A release file has the layout of a batch: the header, the accepted items in file order, and a trailer for those. Its lines end in LF, and it has no byte order mark.

## Size

In our runs, a batch of 99,999 items for as many accounts took 0.6 s, and about 2.2 s when those accounts had had 120 such batches that week. The 129th was refused with 413, with nothing applied, and by then the data took 11 GB of disk and a restart took about 80 s. Releasing or withdrawing one took 0.3 s at first, and 1.5 s by then. Less memory brings that point nearer: with `STET_MEMORY=600M`, the 56th batch for 30,000 accounts got 507. Nothing is ever deleted. Files are on disk, including a release file for every batch, which is written when it's screened. But accounts, records and summaries are in memory, which grew by about 26 MB for each of those batches. A return file and a release file are kept in memory too, at up to 54 bytes an item, if another batch, a decision, a new limit, a closing or a debit's end changed them while their batch was being uploaded.

## When room runs out

Any request that has something to save can be refused: an upload, a release, a withdrawal, a new limit or a closing. Nothing of it is applied. **`/healthz` may still answer 200,** so watch the disk's free space, and the log's warnings about memory.

| What's short | What's refused | What to do |
|-|-|-|
| Disk | Every such request gets 507. Uploads are the first, since they have to leave twice the size of the saved rows free. Reads and downloads still work, and so does a repeat that has nothing to save | Free some space or enlarge the disk, and send the request again. It needs no restart. Don't delete anything in `DATA` |
| Memory | Such a request gets 503 as memory runs low, or 507 once three quarters of it is in use. Large uploads, releases and withdrawals are the first, and a small request may still go through. A large repeat or download can be refused too | A 503 may pass, so try again. Otherwise restart with a higher `STET_MEMORY`, or with more memory if that isn't set, and send the request again. A restart alone may not help |
| One request's own room | A batch or a decision whose accounts have too many debits gets 413 (see Size) | Wait until older debits have ended, or split the file if it's an upload |

For example, with `STET_MEMORY=300M` and 30,000 accounts, batches for 5,000 of them began to get 503 after about 200, and so did releases and withdrawals. As smaller batches filled the rest, they got 507.

- **A refused closing leaves the account open,** and its items are accepted as soon as uploads go through. So send the closing again before any upload.
- **A held batch's 168 hours run on** while its release is being refused. If it expires, withdraw it, and upload it again with a new key.

## What's proved, and what's tested

The proofs take the store's word for what it holds, and the machine's clock for the time. They don't promise that a request gets through: it can still be refused for lack of room or time, and that none panics is only tested.

### Proved of every route

These also cover any route that's added later (src/state.stet).

- **The seven-day rule.** What's released for an account in any seven days is within its limit. So is what's accepted in them, leaving out withdrawn batches. The limit is the one that it has when those days end, or its last one if it's closed. A batch that was released by hand counts only from its screening.
  - **This needs a right clock.** The days are the machine's, so a clock that's wrong in either direction can let a limit be spent twice in a real week.
  - It's proved in two halves: the next two rules, and that such changes keep every week within the limit (src/window.stet). That the halves fit together was checked by reading.
- An account is debited by exactly what a new batch's summary says was accepted for it. The debit stays for 168 hours, unless that batch is decided.
- A withdrawal ends its own batch's debits, and a release starts their 168 hours again. Neither changes a limit, another batch, or any other debit that still counts.
- A new batch's summary shows no accepted item and no limit for a closed account.
- Closing an account, or opening it again, changes no other account and no batch. No upload or decision closes or reopens one.
- No account is ever removed from the data, even once it's closed.
- An upload's key is saved only under the operator who made the change, and for a batch that's stored. It's never removed, or given to another batch.
- A batch's record says who saved it, and when. It starts as held, and is saved together with its summary. Neither is ever removed or altered, but for the decision.
- A batch is decided at most once, so it's never both released and withdrawn. The record says who decided it, and when. It's never released 168 hours or more after its screening.
- Every route but `GET /healthz` needs a token. Checking that token is only tested.

Every change is also checked at run time against four of these: that no account is removed, and the rules on keys, on a batch's record and on deciding it once. The same check keeps a client's number to one batch that isn't withdrawn.

### Proved of each step

These are proved of the steps that read a file, save a batch, decide one and work out a new limit. **That each route runs the right step with what it was sent, and refuses nothing else, is only tested.**

Reading a file:
- A file is read as a batch exactly if its lines follow the layout, its trailer's count and total match its items, and their references differ. The batch then has just what the columns say. Which characters and line endings are allowed, and which error a bad file gets, are only tested.
- An upload stores nothing until its file has been read as a batch.

Saving a batch:
- An upload's key is saved with the batch that it's answered with. A key that's been used never makes another batch: a file with the same hash gets that batch's record as it stands, and any other is refused. A refusal saves nothing, not even the key. Reading the key from the request is only tested.
- A batch whose number is free, and whose key is new if it has one, is always saved, at the first try. It's screened against the accounts as they are at that moment, and its debits, totals and files all come from that one screening.
- An item is accepted exactly if it fits in what its account has left, after earlier batches and the accepted items before it. Any other gets the right reason. Every item for a closed account is rejected as having no limit, even one for zero cents.
- The return file's text is right in every byte: the header, a line for each rejected item in file order, and their count and total. The same goes for the release file and the accepted items. So each item is in exactly one of the two, once. That the files on disk hold those texts and the upload is only tested.
- The summary has one row for each account in the batch, with the right counts and cents, and no other row.
- If the number belongs to a batch that isn't withdrawn, nothing is saved but a new key, and a file is never answered with the record of one that has another hash. That the very same file gets its first record back without a key is only tested.
- An upload that has nothing to save is answered before this step, by the same lookup. That it's given the right hash there, and that a new key still gets here, is only tested.

Deciding a batch:
- Repeating a decision succeeds and changes nothing. The opposite decision is refused.
- An undecided batch can always be withdrawn, and the reason is recorded.
- An undecided batch can be released, unless it has expired or one of its debits has already ended.

Setting a limit:
- A limit is refused exactly if the last seven days have used more. Otherwise the account has that limit and is open. That the route then saves it is only tested.
- A new limit never ends a debit that still counts.

### Only tested

- The replies and downloads. That includes the status that's shown, a summary's three limit columns and its CSV, and that only a released batch gives out its release file.
- That `DELETE` closes the account that it names.
- Uploads, decisions and closings that race, and a clock that's moved.
- That a batch, a decision or a closing is saved whole or not at all, through a crash or a bad disk.
- The answers on a full disk, which is simulated. Those when memory is short were only tried by hand.
- Data from before there were decisions, closings or keys.
- That a stranger learns nothing of a batch, and that no token is logged or saved.

Weeks of random limits, closings, batches, retries, decisions and power cuts are compared with a model that forgets nothing. Random writes to every route are retried with their keys, and sent to a full disk. The built server screens, retries, releases and withdraws the largest batch, and then closes all of its accounts.
