// Drawn requests to every route that writes.
import json
import server/scenarios {
  Reply, TestClient, move_clock, served_routes, set_disk_fault, stored_rows,
}
import ./helpers {
  Sender, ann, batch_file, client_of, power_cycle, with_key, with_limits, with_server,
}

with scenarios

table Write | method: Str | route: Str {
  limit     | "PUT"       | "/accounts/:id"
  close     | "DELETE"    | "/accounts/:id"
  upload    | "POST"      | "/batches"
  release   | "POST"      | "/batches/:id/release"
  withdraw  | "POST"      | "/batches/:id/withdraw"
}

test "every route that writes is a Write" {
  with_server(() => {
    expect Set.of(served_routes().filter(it => it.0 != "GET").map(it => "{it.0} {it.1}"))
      == Set.of(Write.all.map(it => "{it.method} {it.route}"))
  })
}

// Each kind of write comes in three forms, so that it's often repeated, and often undone.
type Form = Int where 0 <= it <= 2
type Writes = List<(Write, Form)> where it.size <= 10

data Sent { method: Text, path: Text, body: Text }

// It's for A-1, or for the newest batch. Two of the three files have the same number.
fn Write.request(self, form: Form) -> Sent {
  id = match self {
    :limit | :close | :upload => "A-1"
    :release | :withdraw => ann().get("/batches").text_at("batches.0.id")
  }

  body = match self {
    :limit => json.object().put("limit_cents", 10 + form).finish()
    :upload => batch_file(form / 2, [("A-1", 1 + form)])
    :withdraw => `{"reason":"wrong file"}`
    :close | :release => ""
  }

  Sent { method: @method, path: @route.replace(":id", id), body }
}

fn Sent.send(self, by: TestClient) -> Reply { by.call(@method, @path, @body) }

test "whatever was done meanwhile, a write that's retried with its key changes nothing" (
  writes: Writes,
) {
  set_time_limit(120s)
  with_limits(() => {
    var done = List<(Sent, TestClient)>()
    start_up: Writes = [(:upload, 0)]
    for index, (write, form) in start_up + writes {
      sent = write.request(form)
      client = with_key(ann(), "k{index}")
      if sent.send(client).status() < 300 { done.push((sent, client)) }
    }

    move_clock(23h)
    power_cycle()
    before = stored_rows()
    for (sent, client) in done {
      expect sent.send(client).status() is 200 | 204
      expect stored_rows() == before
    }
  })
}

// The last write is sent to a full disk, and again once there's room, which shows whether it had
// anything to save. Before that, it may have been sent once already, and others after it.
test "a full disk refuses just the writes that have something to save" (
  writes: Writes,
  last: (Write, Form),
  sender: Sender,
  is_retry: Bool,
) {
  set_time_limit(120s)
  with_limits(() => {
    _ = Write.upload.request(0).send(ann())
    sent = last.0.request(last.1)
    if is_retry { _ = sent.send(client_of(sender)) }
    for (write, form) in writes { _ = write.request(form).send(ann()) }

    before = stored_rows()
    set_disk_fault(:full, optional: true)
    without_room = sent.send(client_of(sender))
    expect stored_rows() == before

    set_disk_fault(:ok)
    with_room = sent.send(client_of(sender))
    if stored_rows() == before {
      expect (without_room.status(), without_room.body) == (with_room.status(), with_room.body)
    } else {
      expect without_room.status() == 507
    }
  })
}
