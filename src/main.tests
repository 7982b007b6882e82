// These tests run the real server on a simulated network, disk and clock.
import json
import server/access_test { Customer }
import server/request_search
import server/scenarios { Reply, TestClient, anonymous, as_user, kill, start }

with scenarios

fn with_server(scenario: fn()) { scenarios.run(main, scenario) }

fn credentials(name: Str) -> Text {
  json.object().put("name", name).put("password", "a long password").finish()
}

fn sign_up(name: Str) -> TestClient {
  as_user(name).with_login(anonymous().post("/join", credentials(name)))
}

fn log_in(name: Str) -> TestClient {
  as_user(name).with_login(anonymous().post("/login", credentials(name)))
}

fn get(path: Str) -> Reply { anonymous().get(path) }

// ## Players

test "players are listed by name, a page at a time, and survive a crash" {
  with_server(() => {
    for name in ["cy", "ann", "Bo"] { _ = sign_up(name) }
    expect anonymous().post("/join", credentials("ANN")).status() == 409

    kill()
    start([])
    first = get("/players?limit=2")
    expect first.text_at("items.0.name") == "ann" and first.text_at("items.1.name") == "Bo"
    rest = get("/players?from={first.text_at("next")}")
    expect rest.text_at("items.0.name") == "cy" and rest.json_at("next") == "null"
  })
}

// ## Every route

fn set_up_customer(name: Str) -> Customer { Customer { people: [sign_up(name), log_in(name)] } }

// This sends thousands of generated requests, and fails if one breaks a rule in state.stet, causes
// a panic or gets a 500.
test "no sequence of requests breaks a rule" (seed: request_search.Seed) {
  request_search.run(with_server, seed, set_up_customer)
}
