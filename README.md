# Debit Batch Screener

This HTTP service helps a payments desk keep each account within its rolling seven-day limit. An operator uploads a client's batch of debits. The service takes the items in file order, and rejects each one that would breach its account's limit. It keeps the batch, a return file of the rejected items and a summary for each account. An operator then releases the batch, which gives a release file of the accepted items, or withdraws it.

## Screening and releasing a batch

Build the server, start it with one operator, and wait until it's ready:

    stet build
    TOKEN=$(od -An -N16 -tx1 /dev/urandom | tr -d ' ')
    OPERATOR_TOKENS=ann:$TOKEN tmp/main &
    curl -s --retry 5 --retry-connrefused 127.0.0.1:8080/healthz

`OPERATOR_TOKENS` lists `name:token` pairs, with commas between them. `HOST` (127.0.0.1), `PORT` (8080) and `DATA` (data) say where the server listens and keeps its data.

Give an account a limit of $100, and screen a batch of $70, $80 and $30:

    desk() { curl -s -H "Authorization: Bearer $TOKEN" "$@"; }
    desk -X PUT 127.0.0.1:8080/accounts/A-1 --json '{"limit_cents": 10000}'
    ID=$(printf '%s\n' \
      'HACME      00000001' \
      'DINV-1           A-1                 000000007000' \
      'DINV-2           A-1                 000000008000' \
      'DINV-3           A-1                 000000003000' \
      'T00003000000000000018000' |
      desk 127.0.0.1:8080/batches -H 'Idempotency-Key: first-upload' --data-binary @- |
      cut -d '"' -f 4)
    desk 127.0.0.1:8080/batches/$ID/summary
    desk 127.0.0.1:8080/batches/$ID/return

The $80 doesn't fit, so the return file is:

    RACME      00000001
    XINV-2           A-1                 000000008000AM14
    T00001000000000000008000

Release the batch, and download the other two items:

    desk -X POST 127.0.0.1:8080/batches/$ID/release
    desk 127.0.0.1:8080/batches/$ID/release

## Routes

| Route | What it does |
|-|-|
| `PUT /accounts/:id` | Sets `limit_cents`, and opens a new or closed account. A limit below what the last seven days have used gets 409 `limit_too_low` |
| `GET /accounts/:id` | Shows the limit, and how much is used and available |
| `DELETE /accounts/:id` | Closes the account and answers 204, or gets 404 if it isn't open |
| `POST /batches` | Screens the file in the body, and answers 201 with its record |
| `GET /batches` | Lists the records, newest first. It takes `?status=`, `?limit=` (1 to 200) and, as `?from=`, a page's `next` |
| `GET /batches/:id` | Shows a record, with its totals, status and decision |
| `GET /batches/:id/original` | Downloads the file as it was uploaded |
| `GET /batches/:id/return` | Downloads the return file |
| `GET /batches/:id/summary` | Downloads each account's totals as CSV |
| `POST /batches/:id/release` | Releases a held batch, or gets 409 `expired` or `withdrawn` |
| `GET /batches/:id/release` | Downloads the release file, or gets 409 `not_released` |
| `POST /batches/:id/withdraw` | Withdraws a batch, given a `reason` of 1 to 200 characters, or gets 409 `released` |
| `GET /healthz` | Says whether the server is ready. Only this needs no token |

### The layout

A batch is a header, up to 99,999 items and a trailer. Lines are ASCII, and end in LF or CR LF.

| Line | Column 1 | Then, with each field's exact width |
|-|-|-|
| Header | `H` | client (10), batch number (8) |
| Item | `D` | reference (16), account (20), amount in cents (12) |
| Trailer | `T` | count of items (5), total in cents (18) |

Numbers are padded with zeros on the left. The other fields are capitals, digits and hyphens, padded with spaces on the right. A bad file gets 422 `malformed`, `count_mismatch`, `total_mismatch` or `repeated_reference`, and one over 6 MB gets 413.

A release file has the same layout. A return file has `R` for `H`, `X` for `D`, and a code after each item. `AM14` means that the item would breach the limit, and `AC01` that the account is closed or has no limit.

### Sending a file again

**Send each upload with an `Idempotency-Key` of its own, and retry with the same one,** so that a late retry can't bring back a withdrawn batch. Once an upload has been saved, a retry gets 200 and the batch's record, and another file with that key gets 409 `key_reused`. An upload's key never expires.

A client's batch number also stays in use until its batch is withdrawn. Until then the very same file gets 200, and another gets 409 `number_used`.

### A batch's status

| Status | When | Whether its accepted items count against their limits |
|-|-|-|
| `held` | From its screening | Yes |
| `expired` | If it's still held 168 hours later | No, on a right clock |
| `released` | Once any operator releases it | Until 168 hours after the release |
| `withdrawn` | Once any operator withdraws it | No |

A decision is final, and repeating it changes nothing. A release screens nothing again, so **closing an account doesn't stop the items that a held batch already has for it.** To turn those away, withdraw the batch and upload it again with a new key.

## Operating it

- **Keep the machine's clock right.** A clock that's wrong in either direction can let a limit be spent twice. Once it has been set back, a debit can also count for too long, even after its batch has expired. Withdrawing the batch makes room.
- **Read the server's log after a crash.** If the log of changes in `DATA` has been cut short, answered changes are lost and the server still starts, and only its own log says so.
- **A closing waits its turn behind uploads,** so the account may accept items until the 204 arrives.

### Upgrading

**Back up the data first.** An earlier build may not start once this one has saved a batch, a closing or an upload's key. Builds that ignored an upload's key didn't keep it, so a key that was sent to one protects no retry.

A batch from before decisions shows as `released`, with no operator or time for that. It counts from its screening, and has no release file.

### Size

Nothing is ever deleted. Accounts, records and summaries are in memory. Files are on disk, except for a return or release file that another change affected during its upload. We measured batches of 99,999 items for as many accounts:

| | At first | After about 120 such batches in a week |
|-|-|-|
| An upload | 0.6 s | 2.2 s |
| A release or a withdrawal | 0.3 s | 1.5 s |
| A restart | | 80 s |
| Disk | | 11 GB |

Each batch took about 26 MB of memory, and the 129th got 413. With less memory, refusals come sooner.

### When room runs out

Any request that has something to save can be refused, and then nothing of it is applied. **`/healthz` may still answer 200,** so watch the disk's free space and the log's warnings about memory.

| Answer | Why | What to do before you send it again |
|-|-|-|
| 507 | The disk is full. An upload has to leave twice the size of the saved rows free | Free some space, but delete nothing in `DATA`. No restart is needed |
| 503 or 507 | Memory is short, which can also stop a large repeat or download | A 503 may pass. Otherwise restart with a higher `STET_MEMORY`, or more memory if that isn't set. A restart alone may not help |
| 413 | The accounts in a batch or a decision have too many debits | Wait for older debits to end, or split the upload |

- **A refused closing leaves the account open,** so send it again before any upload.
- **A held batch's 168 hours run on** while its release is refused. If it expires, withdraw it, and upload it again with a new key.

## What's proved, and what's only tested

The proofs trust the store and the machine's clock. What's proved "of every route" also covers a route that's added later. The rest is proved of one step, such as saving a batch, and **it's only tested that each route runs the right step with what it was sent, and refuses nothing else.**

**The seven-day rule.** On a right clock, it's proved of every route that what's released for an account in any seven days is within the limit that it has when they end. So is what's accepted in them, leaving out withdrawn batches. A batch from before decisions counts only from its screening. The proof has two halves, src/rules.stet and src/window.stet, and that they fit together was checked by reading.

**Limits.** It's proved that a new limit is refused exactly if the last seven days have used more, and never ends a debit that still counts. Saving it is only tested.

**Screening.** It's proved that an item is accepted exactly if it fits in what its open account has left at that place in the file, and otherwise gets the right code. Each account is debited by just what was accepted for it.

**Bad files.** It's proved that a file is read as a batch exactly if it follows the layout, matches its trailer and repeats no reference, and that nothing is stored before then. The allowed characters, the line endings and the choice of error are only tested.

**Files.** It's proved that the texts of the return and release files are right in every byte, so each item is in just one of them, once and in file order. The summary is proved to have the right counts and cents for each account. Its three limit columns, its CSV and what's on disk are only tested.

**Repeats.** It's proved of the saving step that an upload makes a new batch exactly if its number is free and its key, if it has one, is new, and that the key is saved with it. It's proved of every route that no key is removed or changed. Reading the key, answering early when there's nothing to save, and giving the same file its record without a key are only tested.

**Records.** It's proved of every route that a record names its operator and time, is saved with its summary, and is never removed or changed, but for its decision.

**Decisions.** It's proved of every route that a batch is decided at most once, is never released after it has expired, and has only its own debits moved or ended. The deciding steps are proved to withdraw any undecided batch, and to release it unless it has expired or one of its debits has ended. That only a released batch gives out its release file is only tested.

**Closings.** It's proved of every route that a new batch's summary has no accepted item for a closed account, and that closing or reopening one changes no other account and no batch. That `DELETE` closes the account that it names is only tested.

**Access.** It's proved of every route but `/healthz` that it needs a token. Checking the token, and keeping it out of the log and the data, are only tested.

The replies are only tested too, as are races, a moved clock, crashes, a full disk and old data. Nothing proves that a request won't panic. Weeks of random steps are compared with a model, and the built server is run with the largest batch. The answers when memory is short were only tried by hand.
