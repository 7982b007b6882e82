// These tests run the real server on a simulated network, disk and clock.
import json
import tasks
import server/access_test { Customer }
import server/request_search
import server/scenarios { Reply, TestClient, anonymous, as_user, kill, start }

with scenarios

fn with_server(scenario: fn()) { scenarios.run(main, scenario) }

fn credentials(name: Str) -> Text {
  json.object().put("name", name).put("password", "a long password").finish()
}

fn sign_up(name: Str) -> TestClient {
  as_user(name).with_login(anonymous().post("/join", credentials(name)))
}

fn log_in(name: Str) -> TestClient {
  as_user(name).with_login(anonymous().post("/login", credentials(name)))
}

fn get(path: Str) -> Reply { anonymous().get(path) }

// One field from each item of a list.
fn listed(path: Str, field: Str) -> List<Text> {
  reply = get(path)
  List.filled_by(reply.int_at("items.size"), i => reply.text_at("items.{i}.{field}"))
}

// ## Players

test "players are listed by name, a page at a time, and survive a crash" {
  with_server(() => {
    for name in ["cy", "ann", "Bo"] { _ = sign_up(name) }
    expect anonymous().post("/join", credentials("ANN")).status() == 409

    kill()
    start([])
    first = get("/players?limit=2")
    expect first.text_at("items.0.name") == "ann" and first.text_at("items.1.name") == "Bo"
    rest = get("/players?from={first.text_at("next")}")
    expect rest.text_at("items.0.name") == "cy" and rest.json_at("next") == "null"
  })
}

// ## Reporting

// Scenes start on 1 March 2027.
fn february(date: Int) -> Text { "2027-02-{date.zero_pad(2)}T12:00:00Z" }

// Each side is its names, with a space between them.
fn result(winners: Str, losers: Str, played_at: Str) -> Text {
  json.object()
    .put("winners", winners.words().list())
    .put("losers", losers.words().list())
    .put("games", [[11, 7]])
    .put("played_at", played_at)
    .finish()
}

// Returns the new match's id.
fn report(by: TestClient, winners: Str, losers: Str, played_at: Str) -> Text {
  by.post("/matches", result(winners, losers, played_at)).text_at("id")
}

test "anyone can read a reported match, and list a player's" {
  with_server(() => {
    (ann, bo, _) = (sign_up("ann"), sign_up("Bo"), sign_up("cy"))
    first = report(ann, "bo", "ANN", february(3))
    second = report(bo, "bo", "cy", february(1))

    shown = get("/matches/{first}")
    expect shown.json_at("winners") == `["Bo"]` and shown.json_at("losers") == `["ann"]`
    expect shown.json_at("games") == "[[11,7]]" and shown.text_at("reported.by") == "ann"
    expect shown.text_at("played_at") == "2027-02-03T12:00:00.000Z"
    expect listed("/matches", "id") == [second, first]
    expect listed("/matches?player=ann", "id") == [first]
    expect get("/matches?player=zed").status() == 404 and get("/matches/0").status() == 404
  })
}

test "a report that can't be right is refused" {
  with_server(() => {
    (ann, _, cy) = (sign_up("ann"), sign_up("bo"), sign_up("cy"))
    fair = result("ann", "bo", february(1))
    expect cy.post("/matches", fair).status() == 403
    expect anonymous().post("/matches", fair).status() == 401
    for losers in ["", "ANN", "zed", "bo cy", "z".repeat(60_000)] {
      expect ann.post("/matches", result("ann", losers, february(1))).status() == 400
    }

    for games in ["[]", "[[7,11]]", "[[11,7],[7,11]]", "[[11,7],[9,9]]", "[[11,-1]]", "[[11]]"] {
      expect ann.post("/matches", fair.replace("[[11,7]]", games)).status() == 400
    }

    expect ann.post("/matches", result("ann", "bo", "2027-03-01T10:00:00Z")).status() == 400
    expect listed("/matches", "id").is_empty()
  })
}

test "when both sides report the same match at once, it's entered once" {
  with_server(() => {
    clients = [sign_up("ann"), sign_up("bo")]
    bodies = [result("ann", "bo", february(1)), result("bo", "ann", "2027-02-01T17:30:00+05:30")]
    statuses = simulate(
      only: [],
      () => tasks.map_index(2, i => clients[i].post("/matches", bodies[i]).status()),
    )
    expect statuses.sorted() == [201, 409]
  })
}

// ## Every route

fn set_up_customer(name: Str) -> Customer {
  rival_name = "{name}-rival"
  (player, rival) = (sign_up(name), sign_up(rival_name))
  _ = report(player, name, rival_name, february(1))
  Customer { people: [player, rival] }
}

// This sends thousands of generated requests, and fails if one breaks a rule in state.stet, causes
// a panic or gets a 500.
test "no sequence of requests breaks a rule" (seed: request_search.Seed) {
  request_search.run(with_server, seed, set_up_customer)
}
