// The routes for batches and their files.
import error
import json { Json }
import server/attachments
import server/http { Request, Response, SignedIn }
import server/sheets
import server/verbs { Verbs }
import ./deciding
import ./decision { Explanation, Status }
import ./screening { Totals }
import ./state { database, GeneratedFile, Screened }
import ./summary
import ./upload

// The largest file that the layout allows is 5.1 MB. Most of an upload's memory goes to its
// accounts' debits of the last seven days, which a decision rewrites too.
const upload_limits = http.Options { max_body: 6_000_000, cpu: 5s, memory: 1 << 30 }
const decision_limits = http.Options { cpu: 5s, memory: 1 << 30 }

pub fn add_routes(edit router: http.Router<Text>) {
  claim before http.Router.adds(_, route, _) { route.entry is :credential }

  router.with(upload_limits, group => group.write("POST /batches", add))
  router.with(decision_limits, group => {
    group.write("POST /batches/:id/release", release)
    group.write("POST /batches/:id/withdraw", withdraw)
  })

  router.read("GET /batches", list)
  router.read("GET /batches/:id", show)
  router.stream("GET /batches/:id/original", download_original)
  router.stream("GET /batches/:id/return", download_return_file)
  router.stream("GET /batches/:id/release", download_release_file)
  router.with(http.Options { cpu: 5s }, group => {
    group.read("GET /batches/:id/summary", download_summary)
  })
}

data BatchView {
  id: Text,
  client: Text,
  number: Int,
  operator: Text,
  screened_at: Moment,
  totals: Totals,
  status: Status,
  decided_by: Text?,
  decided_at: Moment?,
  reason: Text?,
}

BatchView is Json { writes_null = true }

fn view(id: Str, screened: Screened, now: Moment) -> BatchView {
  signature = screened.decision.signature()
  BatchView {
    id,
    client: screened.header.client,
    number: screened.header.number,
    operator: screened.operator,
    screened_at: screened.screened_at,
    totals: screened.totals,
    status: screened.status(now),
    decided_by: signature?.operator,
    decided_at: signature?.time,
    reason: if screened.decision is :withdrawn(_, reason) { reason } else { none },
  }
}

fn add(operator: SignedIn<Text>, request: Request, file: http.Body) -> Response {
  receipt = upload.receive(operator, request, file.bytes)
  record = view(receipt.id, receipt.screened, Clock.now())
  http.json_of(if receipt.is_repeat { 200 } else { 201 }, record)
}

fn release(operator: SignedIn<Text>, request: Request, id: Str) -> Response {
  database.write(request, operator, (state, tx) => {
    http.json_of(200, view(id, deciding.release(edit state, tx, id), tx.now))
  })
}

data Withdrawal is Json { reason: Explanation }

fn withdraw(operator: SignedIn<Text>, request: Request, id: Str, body: Withdrawal) -> Response {
  database.write(request, operator, (state, tx) => {
    http.json_of(200, view(id, deciding.withdraw(edit state, tx, id, body.reason), tx.now))
  })
}

type PageSize = Int where 1 <= it <= 200
data Wanted { from: Text = "", limit: PageSize = 50, status: Status? }
Wanted is http.Query { null_is_none = false }

data BatchPage { batches: List<BatchView>, next: Text? }
BatchPage is Json { writes_null = true }

fn list(_: SignedIn<Text>, request: Request, wanted: Wanted) -> BatchPage {
  now = Clock.now()
  database.read(request, state => {
    newest_first = state.batches.all().reversed()
    page = newest_first.page(wanted.from, wanted.limit, (id, screened) => {
      is_wanted = wanted.status is none or wanted.status == screened.status(now)
      if is_wanted { some(view(id, screened, now)) } else { none }
    })

    BatchPage { batches: page.items, next: page.next }
  })
}

fn find(request: Request, id: Str) -> Screened {
  error.found(database.read(request, state => state.batches.get(id)))
}

fn show(_: SignedIn<Text>, request: Request, id: Str) -> BatchView {
  view(id, find(request, id), Clock.now())
}

fn file_name(screened: Screened, ending: Str) -> Text {
  "{screened.header.client}-{screened.header.number.zero_pad(8)}{ending}"
}

fn download_original(_: SignedIn<Text>, edit out: http.Stream, request: Request, id: Str) {
  screened = find(request, id)
  send(request, screened.original, file_name(screened, ".txt"), edit out)
}

fn download_return_file(_: SignedIn<Text>, edit out: http.Stream, request: Request, id: Str) {
  screened = find(request, id)
  send_generated(request, screened.return_file, file_name(screened, "-return.txt"), edit out)
}

fn download_release_file(_: SignedIn<Text>, edit out: http.Stream, request: Request, id: Str) {
  screened = find(request, id)
  file = error.found(deciding.released_file(screened))
  send_generated(request, file, file_name(screened, "-release.txt"), edit out)
}

fn send_generated(request: Request, generated: GeneratedFile, name: Str, edit out: http.Stream) {
  match generated {
    :on_disk(file) => send(request, file, name, edit out)
    :in_record(text) => out.send(http.user_file_download("text/plain", name, copy text.value.bytes))
  }
}

fn send(request: Request, file: attachments.File, name: Str, edit out: http.Stream) {
  attachments.send(request, database.upload_folder(), file, "text/plain", name, edit out)
}

fn download_summary(_: SignedIn<Text>, request: Request, id: Str) -> Response {
  database.read(request, state => {
    screened = error.found(state.batches.get(id))
    summaries = state.summaries.get(id) else panic("a batch is saved with its summary")
    sheets.download(file_name(screened, "-summary.csv"), summary.sheet(summaries))
  })
}
