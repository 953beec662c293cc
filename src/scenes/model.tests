// Weeks of drawn steps, compared with a model that forgets nothing.
import server/scenarios { Reply, move_clock }
import ../layout
import ./helpers {
  Sender, ann, batch_file, client_of, close, download, is_conflict, is_hidden, is_repeat_of,
  post_file, power_cycle, record_of, release, returned, set_limit, used, with_server, withdraw,
}

with scenarios

// With few accounts and small numbers, items often meet, and limits are often reached.
table Holder | id: Str {
  first      | "A"
  second     | "B"
}

type Small = Int where 0 <= it <= 9
type Days = Int where 1 <= it <= 7
type Debits = List<(Holder, Small)> where it.size <= 4

// A decision or a resend is for the batch that many back from the newest, counting round.
type Action =
  | limit(Holder, Small)
  | close(Holder)
  | upload(Debits)
  | resend(Small, Sender)
  | release(Small)
  | withdraw(Small)
  | pass(Days)
  | power_cut

type Actions = List<Action> where it.size <= 16

type ModelDecision = undecided | released(day: Int) | withdrawn

// The model keeps every batch for ever.
data ModelBatch {
  reply: Reply,
  number: Int,
  debits: Debits,
  accepted: List<(Holder, Int)>,
  day: Int,
  decision: ModelDecision = :undecided,
}

// `keys` has the index of the batch that each sender's key was first answered with.
type Model {
  day: Int = 0,
  limits: Map<Holder, Int> = Map(),
  batches: List<ModelBatch> = [],
  keys: Map<Sender, Size> = Map(),
}

fn cents_for(holder: Holder, accepted: [(Holder, Int)]) -> Int {
  accepted.filter(it => it.0 == holder).sum(it => it.1)
}

fn Model.counts(self, batch: ModelBatch) -> Bool {
  match batch.decision {
    :undecided => @day - batch.day < 7
    :released(day) => @day - day < 7
    :withdrawn => false
  }
}

fn Model.used(self, holder: Holder) -> Int {
  @batches.filter(it => @counts(it)).sum(it => cents_for(holder, it.accepted))
}

fn Model.status(self, batch: ModelBatch) -> Text {
  match batch.decision {
    :undecided => if @day - batch.day < 7 { "held" } else { "expired" }
    :released(_) => "released"
    :withdrawn => "withdrawn"
  }
}

fn Model.pick(self, back: Small) -> Size { @batches.size - 1 - back % @batches.size }

// Each of these three takes its step in the model and on the server, and compares them.
// - In the model, files that have the same number are the same file.
fn Model.upload(edit self, number: Int, debits: Debits, sender: Sender) {
  file = batch_file(number, debits.map(((holder, cents)) => (holder.id, Int(cents))))
  reply = post_file(file, by: client_of(sender))
  earlier = @keys.get(sender)
    else @batches.find_where(it => it.number == number and it.decision is not :withdrawn)
  if sender.key is not none { @keys[sender] = earlier else @batches.size }
  if earlier is some(index) {
    first = @batches[index]
    if first.number == number {
      expect is_repeat_of(reply, record_of(first.reply))
    } else {
      expect is_conflict(reply, "key_reused")
    }

    return
  }

  var accepted = List<(Holder, Int)>(), rejected = List<Text>()
  for index, (holder, cents) in debits {
    total = @used(holder) + cents_for(holder, accepted) + cents
    match @limits.get(holder) {
      none => rejected.push("I{index} AC01")
      some(limit) if total > limit => rejected.push("I{index} AM14")
      some(_) => accepted.push((holder, cents))
    }
  }

  expect reply.status() == 201 and returned(reply) == rejected
  @batches.push(ModelBatch { reply, number, debits, accepted, day: @day })
}

fn Model.release(edit self, index: Size) {
  status = @status(@batches[index])
  edit batch = @batches[index]
  reply = release(batch.reply)
  if status == "expired" or status == "withdrawn" {
    expect is_conflict(reply, status)
    return
  }

  if batch.decision is :undecided { batch.decision = :released(@day) }
  expect reply.status() == 200
  items = layout.read_batch(download(reply, "release").body).items
  expect items.map(it => "{it.account} {it.amount}") == batch.accepted.map(it => "{it.0.id} {it.1}")
}

fn Model.withdraw(edit self, index: Size) {
  edit batch = @batches[index]
  reply = withdraw(batch.reply)
  if batch.decision is :released(_) {
    expect is_conflict(reply, "released")
  } else {
    batch.decision = :withdrawn
    expect reply.status() == 200
  }
}

test "limits, closings, batches, decisions and power cuts over several weeks agree with a model" (
  actions: Actions,
) {
  set_time_limit(120s)
  with_server(() => {
    var model = Model {}

    // A starts with a limit and a batch, so that most runs have debits and a key to remember.
    start_up: List<Action> = [:limit(:first, 9), :upload([(:first, 2)]), :resend(0, :anns_first)]
    for number, action in start_up + actions {
      match action {
        :limit(holder, cents) => {
          is_allowed = cents >= model.used(holder)
          expect set_limit(holder.id, cents).status() == if is_allowed { 200 } else { 409 }
          if is_allowed { model.limits[holder] = cents }
        }
        :close(holder) => {
          had_limit = model.limits.swap_remove(holder) is not none
          expect close(holder.id).status() == if had_limit { 204 } else { 404 }
        }
        :upload(debits) => model.upload(number, debits, :no_key)
        :resend(back, sender) => {
          earlier = model.batches[model.pick(back)]
          model.upload(earlier.number, earlier.debits, sender)
        }
        :release(back) => model.release(model.pick(back))
        :withdraw(back) => model.withdraw(model.pick(back))
        :pass(days) => {
          move_clock(24h * days)
          model.day += days
        }
        :power_cut => power_cycle()
      }

      // Every upload that had a key is retried after every step.
      for sender, index in copy model.keys {
        keyed = model.batches[index]
        model.upload(keyed.number, keyed.debits, sender)
      }

      for holder in Holder.all { expect is_hidden(holder.id) == not model.limits.has(holder) }
      for holder, limit in model.limits {
        account = ann().get("/accounts/{holder.id}")
        expect account.int_at("limit_cents") == limit
        expect account.int_at("used_cents") == model.used(holder)
      }

      records = ann().get("/batches")
      expect records.int_at("batches.size") == model.batches.size
      for index, batch in model.batches.reversed() {
        expect records.text_at("batches.{index}.status") == model.status(batch)
      }
    }
  })
}
