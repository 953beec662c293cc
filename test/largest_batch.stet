// Runs the largest batch that the layout allows through the built server, with another account in
// every item, and then checks that it's really on the disk. Then it retries, releases and
// withdraws some, and closes every account.
import csv
import exec
import json { Json }
import settings
import tasks
import web

const item_count = 99_999
const largest_amount = 999_999_999_999
const token = "a-token-for-the-script"

data Totals is Json { accepted_count: Int, rejected_count: Int }
data Screened is Json { id: Text, totals: Totals }

// Starts the server, and waits until it says that it's ready.
fn start() -> exec.Child {
  program = settings.program("PROGRAM") else panic("PROGRAM isn't set")
  options = exec.Start {
    output: :pipe,
    error: :file("server.log", :append),
    env: [exec.Variable { name: "OPERATOR_TOKENS", value: "ann:{token}" }],
    overrides: exec.any_environment(),
  }

  :started(server) = exec.start(program, options) else panic("the server didn't start")
  if Exec.stream(server, :output)?.next() is none { panic("the server didn't start") }
  server
}

fn kill_and_restart(edit server: exec.Child) {
  _ = exec.stop(server, :kill, 0s)
  server = start()
}

fn largest_file(number: Int, amount: Int = largest_amount) -> Text {
  var file = "HACME      {number.zero_pad(8)}\r\n"
  for index in 0..item_count {
    file.add("D{index.zero_pad(16)}{index.zero_pad(20)}{amount.zero_pad(12)}\r\n")
  }

  file + "T{item_count}{(item_count * amount).zero_pad(18)}\r\n"
}

fn upload(api: web.Client, file: Str, key: Str? = none) -> Screened {
  headers: List<(Str, Str)> = if key is some(sent) { [("idempotency-key", sent)] } else { [] }
  request = web.Request { method: "POST", headers, body: :bytes("text/plain", file) }
  api.request("/batches", request).parse_json<Screened>()
}

fn check(holds: Bool, what: Literal) {
  if not holds { panic("it's not true that {what}") }
}

fn status_of(api: web.Client, path: Url, request: web.Request) -> Int {
  :response(response) = api.send(path, request) else panic("the server didn't answer")
  response.status
}

fn release(api: web.Client, batch: Screened) -> Int {
  status_of(api, "/batches/{batch.id}/release", web.Request { method: "POST" })
}

fn withdraw(api: web.Client, batch: Screened) -> Int {
  reason = json.object().put("reason", "wrong file").finish()
  status_of(api, "/batches/{batch.id}/withdraw", web.Request {
    method: "POST",
    body: :json(reason),
  })
}

fn has_release_file(api: web.Client, batch: Screened, original: Str) -> Bool {
  api.get("/batches/{batch.id}/release").text() == original.replace("\r", "")
}

// The summary of a batch of zero cents says what every account has used.
fn has_each_used(api: web.Client, cents: Int, number: Int) -> Bool {
  probe = upload(api, largest_file(number, amount: 0))
  rows = csv.rows(api.get("/batches/{probe.id}/summary").text(), ',')
  rows.count(cells => cells[6] == "{cents}") == item_count
}

fn send_to_each_account(api: web.Client, request: web.Request) {
  _ = tasks.map_index(item_count, max_tasks: 64, index => {
    api.request("/accounts/{index.zero_pad(20)}", request).status
  })
}

// Each account has room for one item of the largest amount, and not for two.
fn open_accounts(api: web.Client) {
  limit = json.object().put("limit_cents", 2 * largest_amount - 1).finish()
  send_to_each_account(api, web.Request { method: "PUT", body: :json(limit) })
}

// Returns the first batch, which is still held.
fn screen_through_a_kill(api: web.Client, edit server: exec.Child) -> Screened {
  first = upload(api, largest_file(1), key: "k1")
  check(first.totals.accepted_count == item_count, "the first batch is accepted")

  kill_and_restart(edit server)
  check(upload(api, largest_file(1)).id == first.id, "a repeat gets the first record")
  second = upload(api, largest_file(2))
  check(second.totals.rejected_count == item_count, "the second batch is rejected")

  original = api.get("/batches/{first.id}/original")
  check(original.text() == largest_file(1), "the first file is kept")
  returns = api.get("/batches/{second.id}/return")
  check(returns.text().lines().size == item_count + 2, "every item is returned")
  summary = api.get("/batches/{first.id}/summary")
  check(summary.text().lines().size == item_count + 1, "every account is in the summary")
  first
}

fn withdraw_and_retry_late(api: web.Client, first: Screened) {
  check(withdraw(api, first) == 200, "the first batch is withdrawn")
  check(upload(api, largest_file(1), key: "k1").id == first.id, "a late retry makes no batch")
}

// Returns the cents that each account has used afterwards.
fn race_two_decisions(api: web.Client) -> Int {
  raced = upload(api, largest_file(3, amount: 1))
  answers = tasks.all(() => release(api, raced), () => withdraw(api, raced))
  check(answers == (200, 409) or answers == (409, 200), "just one decision wins")
  used = if answers.0 == 200 { 1 } else { 0 }
  check(has_each_used(api, used, number: 4), "only a released batch's debits count")
  if answers.0 == 200 {
    check(has_release_file(api, raced, largest_file(3, amount: 1)), "every item is released")
  } else {
    status = status_of(api, "/batches/{raced.id}/release", web.Request {})
    check(status == 409, "a withdrawn batch has no release file")
  }

  used
}

fn release_through_a_kill(api: web.Client, edit server: exec.Child, used_before: Int) {
  again = upload(api, largest_file(1))
  check(release(api, again) == 200, "the first file is screened again, and released")

  kill_and_restart(edit server)
  check(has_release_file(api, again, largest_file(1)), "its release file is kept")
  check(has_each_used(api, used_before + largest_amount, number: 5), "its debits count once")
}

fn close_through_a_kill(api: web.Client, edit server: exec.Child) {
  held = upload(api, largest_file(6, amount: 1))
  send_to_each_account(api, web.Request { method: "DELETE" })

  kill_and_restart(edit server)
  refused = upload(api, largest_file(7, amount: 0))
  codes = api.get("/batches/{refused.id}/return").text().count("AC01")
  check(codes == item_count, "every closed account's item gets AC01")
  check(release(api, held) == 200, "a batch from before the closings is released")
}

fn main() {
  url = settings.url("URL") else panic("URL isn't set")
  auth = web.bearer_from_secret(copy token, url)
  api = web.Client { site: web.site(url), auth, timeout: 60s }
  var server = start()

  // Each story starts from what the last one left.
  open_accounts(api)
  first = screen_through_a_kill(api, edit server)
  withdraw_and_retry_late(api, first)
  used = race_two_decisions(api)
  release_through_a_kill(api, edit server, used)
  close_through_a_kill(api, edit server)

  check(exec.stop(server, :term, 10s) is :exited(0), "the server stops cleanly")
}
