// The routes for accounts and their limits.
import error
import json { Json }
import server/http { Request, Response, SignedIn }
import server/verbs { Verbs }
import ./account { Account, AccountId, Cents, LimitTooLow }
import ./ledger
import ./state { database }

pub fn add_routes(edit router: http.Router<Text>) {
  claim before http.Router.adds(_, route, _) { route.entry is :credential }

  router.read("GET /accounts/:id", show)
  router.write("PUT /accounts/:id", set_limit)
  router.write("DELETE /accounts/:id", close)
}

data AccountView is Json { account: Text, limit_cents: Int, used_cents: Int, available_cents: Int }

fn view(id: Str, account: Account) -> AccountView {
  AccountView {
    account: id,
    limit_cents: account.limit,
    used_cents: account.used(),
    available_cents: account.available(),
  }
}

fn show(_: SignedIn<Text>, request: Request, id: Str) -> AccountView {
  now = Clock.now()
  database.read(
    request,
    state => view(id, error.found(ledger.find_open(state.accounts, id)).at(now)),
  )
}

data NewLimit is Json { limit_cents: Cents }

fn set_limit(operator: SignedIn<Text>, request: Request, id: Str, new: NewLimit) -> Response {
  error.check(AccountId.of(id) is not none, "an account is 1 to 20 capitals, digits and hyphens")
  database.write(request, operator, (state, tx) => {
    var account = state.accounts.get(id) else Account(new.limit_cents, tx.now)
    account.set_limit(new.limit_cents, tx.now) catch LimitTooLow { used } {
      fail error.conflict("the last seven days have used {used} cents", code: "limit_too_low")
    }

    // A repeat has nothing to save, so it gets its answer even on a full disk.
    if state.accounts.get(id) != account { state.accounts.put(id, account) }
    http.json_of(200, view(id, account.at(tx.now)))
  })
}

fn close(operator: SignedIn<Text>, request: Request, id: Str) -> Response {
  database.write(request, operator, (state, _) => {
    var account = error.found(ledger.find_open(state.accounts, id))
    account.close()
    state.accounts.put(id, account)
    http.empty(204)
  })
}
