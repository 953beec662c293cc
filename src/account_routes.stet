// The routes for accounts and their limits.
import error
import json { Json }
import server/http { Request, Response, SignedIn }
import server/verbs { Verbs }
import ./account { Account, AccountId, Cents }
import ./state { database }

pub fn add_routes(edit router: http.Router<Text>) { router.write("PUT /accounts/:id", set_limit) }

data NewLimit is Json { limit_cents: Cents }
data AccountView is Json { account: Text, limit_cents: Int }

fn set_limit(operator: SignedIn<Text>, request: Request, id: Str, new: NewLimit) -> Response {
  error.check(AccountId.of(id) is not none, "an account is 1 to 20 capitals, digits and hyphens")
  database.write(request, operator, (state, _) => {
    state.accounts.put(id, Account(new.limit_cents))
    http.json_of(200, AccountView { account: id, limit_cents: new.limit_cents })
  })
}
