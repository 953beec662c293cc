// What the scenes share. A scene runs the real server on a simulated network, disk and clock.
import csv
import json
import server/scenarios { Reply, TestClient, as_user, power_loss, start }
import ../main

// The server and its operators

pub const token = "a-token-for-the-tests"
const bos_token = "another-token-for-the-tests"
pub const operators = "OPERATOR_TOKENS=ann:{token},bo:{bos_token}"

pub fn with_server(scenario: fn()) { scenarios.run(main.main, settings: [operators], scenario) }

pub fn with_limits(scenario: fn()) {
  with_server(() => {
    _ = set_limit("A-1", 10_000)
    _ = set_limit("B-2", 5_000)
    scenario()
  })
}

// Cuts the power, which loses whatever wasn't synced, and starts the server again.
pub fn power_cycle() {
  power_loss()
  start([])
}

pub fn ann() -> TestClient {
  as_user("ann").with_header("authorization", "Bearer {token}")
}

pub fn bo() -> TestClient {
  as_user("bo").with_header("authorization", "Bearer {bos_token}")
}

pub fn with_key(client: TestClient, key: Str) -> TestClient {
  client.with_header("idempotency-key", key)
}

// Who sends a drawn request, and with what key. Both operators have a key k1.
pub table Sender | key: Str? {
  no_key         | none
  anns_first     | "k1"
  anns_second    | "k2"
  bos_first      | "k1"
}

pub fn client_of(sender: Sender) -> TestClient {
  with_key(if sender is :bos_first { bo() } else { ann() }, sender.key else return ann())
}

// Accounts

pub fn set_limit(account: Str, cents: Int) -> Reply {
  ann().put("/accounts/{account}", json.object().put("limit_cents", cents).finish())
}

pub fn close(account: Str, by: TestClient = ann()) -> Reply { by.delete("/accounts/{account}") }

pub fn used(account: Str) -> Int { ann().get("/accounts/{account}").int_at("used_cents") }

pub fn is_hidden(account: Str) -> Bool { ann().get("/accounts/{account}").status() == 404 }

// Files to upload

// The items' references are I0, I1 and so on.
pub fn batch_file(number: Int, debits: [(Str, Int)]) -> Text {
  var file = "HACME      {number.zero_pad(8)}\n"
  for index, (account, cents) in debits {
    file.add("DI{"{index}".pad_end(15)}{account.pad_end(20)}{cents.zero_pad(12)}\n")
  }

  file + "T{debits.size.zero_pad(5)}{debits.sum(debit => debit.1).zero_pad(18)}\n"
}

// A wrong file, the one that corrects it, and the client's next.
pub fn wrong_file() -> Text { batch_file(1, [("A-1", 7_000)]) }
pub fn corrected_file() -> Text { batch_file(1, [("A-1", 700)]) }
pub fn next_file() -> Text { batch_file(2, [("A-1", 1)]) }

pub const one_invoice = """
  HACME      00000001
  DINV-1           A-1                 000000007000
  T00001000000000000007000

  """

// Under `with_limits`, both of its items fit.
pub const two_invoices = """
  HACME      00000001
  DINV-1           A-1                 000000007000
  DINV-2           B-2                 000000002000
  T00002000000000000009000

  """

// Under `with_limits`, it uses up both limits, and has INV-2 and INV-5 rejected.
pub const five_invoices = """
  HACME      00000001
  DINV-1           A-1                 000000007000
  DINV-2           A-1                 000000008000
  DINV-3           B-2                 000000005000
  DINV-4           A-1                 000000003000
  DINV-5           Z-9                 000000000100
  T00005000000000000023100

  """

// Uploads and decisions

pub fn post_file(file: Str, by: TestClient = ann()) -> Reply { by.post("/batches", file, :text) }

pub fn post_batch(number: Int, debits: [(Str, Int)]) -> Reply {
  post_file(batch_file(number, debits))
}

pub fn post_with_key(file: Str, key: Str, by: TestClient = ann()) -> Reply {
  post_file(file, by: with_key(by, key))
}

// A TestClient can't send a header that's empty, or send one twice.
pub fn call_with_keys(route: Str, keys: [Str], body: Str) -> Reply {
  var head = "{route} HTTP/1.1\r\nhost: 127.0.0.1\r\nauthorization: Bearer {token}\r\n"
  for key in keys { head.add("idempotency-key: {key}\r\n") }
  scenarios.write(route, "{head}content-length: {body.size}\r\n\r\n{body}", 5s)[0]
}

pub fn release(batch: Reply, by: TestClient = ann()) -> Reply {
  by.post("/batches/{batch.text_at("id")}/release", "")
}

pub fn withdraw(batch: Reply, reason: Str = "wrong file", by: TestClient = ann()) -> Reply {
  by.post("/batches/{batch.text_at("id")}/withdraw", json.object().put("reason", reason).finish())
}

// What's stored. Each `batch` is a reply that has a batch's record.

pub fn record_of(batch: Reply) -> Reply { ann().get("/batches/{batch.text_at("id")}") }

pub fn status_of(batch: Reply) -> Text { record_of(batch).text_at("status") }

pub fn download(batch: Reply, part: Str) -> Reply {
  ann().get("/batches/{batch.text_at("id")}/{part}")
}

// The reference and the code of each item in a batch's return file.
pub fn returned(batch: Reply) -> List<Text> {
  file = download(batch, "return").body
  file.lines()
    .filter(line => line.starts_with("X"))
    .map(line => "{line[1..17].trim()} {line[49..]}")
}

// The rows of a batch's summary, once its headings have been checked.
pub fn summary_rows(batch: Reply) -> List<Text> {
  rows = csv.rows(download(batch, "summary").body, ',').map(cells => cells.join(","))
  expect rows[0]
    == "account,accepted_count,accepted_cents,rejected_count,rejected_cents,"
      + "limit_cents,used_before_cents,available_after_cents"
  copy rows[1..]
}

pub fn batch_count() -> Int { ann().get("/batches").int_at("batches.size") }

// The ids of the batches that are listed under a status.
pub fn listed(status: Str) -> List<Text> {
  page = ann().get("/batches?status={status}")
  List.filled_by(page.int_at("batches.size"), index => page.text_at("batches.{index}.id"))
}

// Replies

pub fn is_conflict(reply: Reply, code: Str) -> Bool {
  reply.status() == 409 and reply.text_at("error") == code
}

pub fn is_repeat_of(reply: Reply, record: Reply) -> Bool {
  reply.status() == 200 and reply.body == record.body
}

pub fn is_bad_file(reply: Reply, code: Str) -> Bool {
  reply.status() == 422 and reply.text_at("error") == code
}

pub fn has_no_decision(batch: Reply) -> Bool {
  ["decided_by", "decided_at", "reason"].all(field => batch.json_at(field) == "null")
}
