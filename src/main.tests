// These tests run the real server on a simulated network, disk and clock.
import json
import server/scenarios { Reply, TestClient, anonymous, as_user }

with scenarios

const token = "a-token-for-the-tests"

fn with_server(scenario: fn()) {
  scenarios.run(main, settings: ["OPERATOR_TOKENS=ann:{token}"], scenario)
}

fn ann() -> TestClient {
  as_user("ann").with_header("authorization", "Bearer {token}")
}

fn set_limit(account: Str, cents: Int) -> Reply {
  ann().put("/accounts/{account}", json.object().put("limit_cents", cents).finish())
}

test "an operator sets an account's limit" {
  with_server(() => {
    expect set_limit("A-1", 500).int_at("limit_cents") == 500
    expect set_limit("A-1", 300).status() == 200
    expect ann().get("/accounts/A-1").int_at("available_cents") == 300
    expect ann().get("/accounts/A-2").status() == 404
    expect set_limit("A-1", -1).status() == 400
    expect set_limit("a-1", 500).status() == 400
    expect set_limit("A".repeat(21), 500).status() == 400
  })
}

test "only an operator can see or change anything" {
  with_server(() => {
    for stranger in [anonymous(), anonymous().with_header("authorization", "Bearer a-guess")] {
      expect stranger.get("/accounts/A").status() == 401
      expect stranger.put("/accounts/A", `{"limit_cents":5}`).status() == 401
    }
  })
}
