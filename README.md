# Debit Batch Screener

An HTTP service that screens batches of debits against each account's rolling seven-day limit. It takes a batch's items in file order, and rejects each one that would breach its account's limit. It keeps the batch, a return file of the rejected items, and a summary for each account. NOTES.md has the decisions that SPEC.md left open.

## Running it

    stet build
    export TOKEN=$(od -An -N16 -tx1 /dev/urandom | tr -d ' ')
    OPERATOR_TOKENS=ann:$TOKEN tmp/main &

`OPERATOR_TOKENS` lists the operators, as `name:token` pairs with commas between them. `HOST` (127.0.0.1), `PORT` (8080) and `DATA` (data) say where it listens and keeps its data.

**Keep the machine's clock right.** The seven-day rule rests on it never running ahead, and NOTES.md says what goes wrong if it does.

Give an account a limit of $100, and screen a batch of $70, $80 and $30:

    desk() { curl -s -H "Authorization: Bearer $TOKEN" "$@"; }
    desk -X PUT 127.0.0.1:8080/accounts/A-1 --json '{"limit_cents": 10000}'
    printf '%s\n' \
      'HACME      00000001' \
      'DINV-1           A-1                 000000007000' \
      'DINV-2           A-1                 000000008000' \
      'DINV-3           A-1                 000000003000' \
      'T00003000000000000018000' |
      desk 127.0.0.1:8080/batches --data-binary @- > /tmp/batch.json
    ID=$(cut -d '"' -f 4 /tmp/batch.json)
    desk 127.0.0.1:8080/batches/$ID/return
    desk 127.0.0.1:8080/batches/$ID/summary

The return file is:

    RACME      00000001
    XINV-2           A-1                 000000008000AM14
    T00001000000000000008000

## Routes

| Route | What it does |
|-|-|
| `PUT /accounts/:id` | Sets `limit_cents`, and opens the account if it's new. 409 `limit_too_low` if the last seven days have used more |
| `GET /accounts/:id` | Shows the limit, and how much of it is used and available |
| `POST /batches` | Screens the file in the body, and answers 201 with its record |
| `GET /batches` | Lists the records, newest first. Pass a page's `next` as `?from=`, and its size as `?limit=` (1 to 200) |
| `GET /batches/:id` | Shows a record: the client, number, operator, time and totals |
| `GET /batches/:id/original` | Downloads the file as it was uploaded |
| `GET /batches/:id/return` | Downloads the return file |
| `GET /batches/:id/summary` | Downloads the batch's totals for each account, as CSV for a spreadsheet. An account such as 007 is written `'007` |
| `GET /healthz` | Says whether it's ready. Only this needs no token |

A bad file gets 422, with the error `malformed`, `count_mismatch`, `total_mismatch` or `repeated_reference`, and nothing of it is kept. One over 6 MB gets 413.

A batch is known by its client and number. The very same file gets 200 and the first record, so it's safe to send it again. Another file with that client and number gets 409 `number_used`.

## The layout

A batch is a header, up to 99,999 items and a trailer. Lines are ASCII, have exactly these widths, and end in LF or CR LF.

| Line | Column 1 | Then, with each field's width |
|-|-|-|
| Header | `H` | client (10), batch number (8) |
| Item | `D` | reference (16), account (20), amount in cents (12) |
| Trailer | `T` | count of items (5), total in cents (18) |

Numbers are digits, padded with zeros on the left. A client, a reference or an account is capitals, digits and hyphens, padded with spaces on the right. No two items in a batch may have the same reference.

A return file has the batch's header with `R` for `H`, each rejected item with `X` for `D` and a reason code after it, and a trailer for those items. `AM14` means that the item would breach the limit, and `AC01` that the account has no limit.

## Size

In our runs, a batch of 99,999 items for as many accounts took 0.3 s, and about 1.3 s when those accounts had had 125 such batches that week. The 129th was refused with 413, with nothing applied. Nothing is ever deleted. Files are on disk, but accounts, records and summaries are in memory, which grew by about 25 MB for each of those batches.

## What's proved, and what's tested

Proved, taking the store's word for what it holds:
- The debits on an account's record never add up to more than its limit. Time takes a debit off the record only when it's 168 hours old, and a new limit takes none off.
- An item is accepted exactly if it fits in what its account has left after earlier batches and the accepted items before it. Any other gets the right reason. Debiting a batch adds to each account just what was accepted for it.
- Items make a batch exactly if their count and total equal the trailer's, and their references differ. Reading the fields from the file's columns is only tested.
- The items that are chosen for the return file are exactly the rejected ones, in file order, each once. Writing their lines is only tested.
- The step that saves a batch changes no account or record if its client has used its number.
- The routes for accounts and batches all need a credential.

Checked at run time, on every change: no account is removed, and no batch's record or summary is altered. An upload also checks that its return file is still right at the moment that it's saved.

Only tested: that the routes join those steps correctly, that a refused file leaves nothing behind, the summary sheet, the check of tokens, uploads that race, and that a batch is saved whole or not at all through a crash or a bad disk. Weeks of random batches are compared with a model that forgets nothing, and the largest batch is run through the built server.
