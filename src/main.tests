// These tests run the real server on a simulated network, disk and clock.
import json
import random
import tasks
import server/access_test { Customer }
import server/request_search
import server/scenarios { Reply, TestClient, anonymous, day, kill, served_routes, start, wait }
import ./plain_elo { Played, names, ratings_after }
import ./scenes/helpers {
  Club, appeal, club_of, confirm, february, get, january_4, listed, log_in, numbers, object, play,
  progress, ratings, refusal, reject, report, report_body, revision_count, sign_up, try_report,
  uphold, void, waiting,
}

with scenarios

pub fn with_settings(variables: [Str], scene: fn()) {
  scenarios.run(main, settings: variables, scene)
}

const referee_settings: [Str] = ["REFEREE_NAME=ref", "REFEREE_PASSWORD=a long password"]

pub fn with_server(scene: fn()) { with_settings(referee_settings, scene) }

// ## Reporting

test "anyone can read a reported match, and list a player's" {
  with_server(() => {
    (ann, bo, _) = (sign_up("ann"), sign_up("Bo"), sign_up("cy"))
    first = report(ann, "bo", "ANN", february(3))
    second = report(bo, "bo", "cy", february(1))

    shown = get("/matches/{first}")
    expect shown.json_at("winners") == `["Bo"]` and shown.json_at("losers") == `["ann"]`
    expect shown.json_at("games") == "[[11,7]]" and shown.text_at("reported.by") == "ann"
    expect shown.text_at("played_at") == "2027-02-03T12:00:00.000Z"
    expect listed("/matches", "id") == [second, first]
    expect listed("/matches?player=ann", "id") == [first]
    expect get("/matches?player=zed").status() == 404 and get("/matches/0").status() == 404
  })
}

test "a report that can't be right is refused" {
  with_server(() => {
    (ann, _, cy) = (sign_up("ann"), sign_up("bo"), sign_up("cy"))
    fair = report_body("ann", "bo", february(1))
    expect cy.post("/matches", fair).status() == 403
    expect anonymous().post("/matches", fair).status() == 401
    for losers in ["", "ANN", "zed", "bo cy", "z".repeat(60_000)] {
      expect try_report(ann, "ann", losers, february(1)).status() == 400
    }

    for games in ["[]", "[[7,11]]", "[[11,7],[7,11]]", "[[11,7],[9,9]]", "[[11,-1]]", "[[11]]"] {
      expect ann.post("/matches", fair.replace("[[11,7]]", games)).status() == 400
    }

    expect try_report(ann, "ann", "bo", "2027-03-01T10:00:00Z").status() == 400
    for date in ["0000-01-01T00:00:00+23:59", "0000-01-01T00:00:00Z", "0001-01-01T00:00:00+23:59"] {
      expect try_report(ann, "ann", "bo", date).status() == 400
    }

    expect listed("/matches", "id").is_empty()
  })
}

// ## Confirming

test "a winner's report counts once both losers confirm it" {
  with_server(() => {
    [ann, bo, cy, di, ed] = ["ann", "bo", "cy", "di", "ed"].map(name => sign_up(name)) else never
    id = report(ann, "ann bo", "cy di", february(1))
    expect get("/matches/{id}").json_at("confirmations") == "[]"

    early = confirm(cy, id)
    expect progress(early) == "pending cy" and revision_count(id) == 0
    expect not early.contains(`"answered"`) and not early.contains(`"points"`)
    expect refusal(confirm(cy, id)) == "409 already_answered"
    for winner in [ann, bo] { expect refusal(confirm(winner, id)) == "403 not_an_opponent" }
    expect refusal(confirm(ed, id)) == "403 not_your_match"
    expect ratings() == [1500, 1500, 1500, 1500, 1500]
    expect listed("/matches?player=di&status=pending", "id") == [id]

    start([])
    confirmed = confirm(di, id)
    expect progress(confirmed) == "confirmed cy di" and revision_count(id) == 1
    expect confirmed.int_at("points") == 16 and confirmed.text_at("answered.by") == "di"
    expect confirmed.json_at("confirmations.0") == early.json_at("confirmations.0")
    expect confirmed.json_at("confirmations.1") == confirmed.json_at("answered")
    expect refusal(confirm(cy, id)) == "409 already_confirmed" and reject(cy, id).status() == 409
    expect ratings() == [1516, 1516, 1484, 1484, 1500]
    expect listed("/matches?player=di&status=pending", "id").is_empty()
    expect listed("/matches?status=confirmed", "id") == [id]
  })
}

test "a loser's report counts once their partner and a winner confirm it, in any order" {
  with_server(() => {
    [ann, bo, cy, di] = ["ann", "bo", "cy", "di"].map(name => sign_up(name)) else never
    later = report(cy, "ann bo", "cy di", february(1))
    expect refusal(confirm(cy, later)) == "403 not_an_opponent"
    expect progress(confirm(ann, later)) == "pending ann"
    expect progress(confirm(bo, later)) == "pending ann bo"
    expect progress(confirm(di, later)) == "confirmed ann bo di"

    earlier = report(cy, "ann bo", "cy di", "2027-02-01T11:00:00Z")
    expect progress(confirm(di, earlier)) == "pending di"
    expect progress(confirm(bo, earlier)) == "confirmed di bo"
    expect refusal(confirm(ann, earlier)) == "409 already_confirmed"
    expect numbers("/matches", "points") == [16, 15] and ratings() == [1531, 1531, 1469, 1469]
  })
}

test "two accounts can't make a player lose a doubles match" {
  with_server(() => {
    [x, y, ann, _] = ["x", "y", "ann", "bo"].map(name => sign_up(name)) else never
    id = report(x, "x bo", "y ann", february(1))
    expect confirm(y, id).status() == 200
    expect get("/players/ann").int_at("rating") == 1500
    expect reject(ann, id).status() == 200
  })
}

test "a match that some have confirmed can still be rejected or voided" {
  with_server(() => {
    [x, y, ann, _] = ["x", "y", "ann", "bo"].map(name => sign_up(name)) else never
    for (name, player) in [("ann", ann), ("y", y)] {
      id = report(x, "x bo", "y ann", february(1))
      expect progress(confirm(y, id)) == "pending y"
      rejected = reject(player, id)
      expect progress(rejected) == "rejected y" and rejected.text_at("answered.by") == name
    }

    id = report(x, "x bo", "y ann", february(1))
    expect progress(confirm(y, id)) == "pending y"
    expect progress(void(log_in("ref"), id)) == "voided y"
    for loser in [ann, y] { expect refusal(confirm(loser, id)) == "409 already_voided" }
    expect ratings() == [1500, 1500, 1500, 1500]
    expect listed("/matches", "id").map(match_id => revision_count(match_id)) == [0, 0, 0]
  })
}

test "a rejected match never counts, and can be reported afresh" {
  with_server(() => {
    (ann, bo, cy) = (sign_up("ann"), sign_up("bo"), sign_up("cy"))
    for player in [ann, bo] {
      id = report(ann, "ann", "bo", february(1))
      expect reject(cy, id).status() == 403
      expect reject(player, id).text_at("status") == "rejected"
      expect confirm(bo, id).contains("already_rejected")
    }

    expect ratings() == [1500, 1500, 1500]
  })
}

test "when players confirm at once, each confirmation is kept once" {
  with_server(() => {
    [ann, _, cy, di] = ["ann", "bo", "cy", "di"].map(name => sign_up(name)) else never
    id = report(ann, "ann bo", "cy di", february(1))
    losers = [cy, cy, di]
    statuses = simulate(only: [], () => tasks.map_index(3, i => confirm(losers[i], id).status()))

    expect statuses[..2].sorted() == [200, 409] and statuses[2] == 200
    expect progress(get("/matches/{id}")) is "confirmed cy di" | "confirmed di cy"
    expect ratings() == [1516, 1516, 1484, 1484] and revision_count(id) == 1
  })
}

test "when several answers at once could each settle a match, only one counts" {
  with_server(() => {
    [ann, bo, cy, di] = ["ann", "bo", "cy", "di"].map(name => sign_up(name)) else never
    id = report(cy, "ann bo", "cy di", february(1))
    expect progress(confirm(di, id)) == "pending di"
    statuses = simulate(only: [], () => tasks.map_index(3, i => match i {
      0 => confirm(ann, id).status()
      1 => confirm(bo, id).status()
      else => reject(di, id).status()
    }))

    expect statuses.sorted() == [200, 409, 409]
    expect ratings()[0] == if statuses[2] == 200 { 1500 } else { 1516 }
  })
}

fn confirm_with_key(by: TestClient, id: Str) -> Reply {
  confirm(by.with_header("idempotency-key", id), id)
}

// This runs many times, with crashes, power losses, a failing disk and the requests in any order.
test "whatever fails, each confirmed match counts once, in the order played" {
  with_server(() => {
    (ann, bo) = (sign_up("ann"), sign_up("bo"))
    ids = [
      report(ann, "ann", "bo", february(2)),
      report(ann, "bo", "ann", february(3)),
      report(ann, "ann", "bo", february(1)),
    ]
    replies = simulate(() => tasks.map_index(3, i => confirm_with_key(bo, ids[i])))
    for i, reply in replies {
      if reply.end is :status(200) { expect listed("/matches?status=confirmed", "id").has(ids[i]) }
    }

    for id in ids { expect confirm_with_key(bo, id).status() == 200 }
    expect ratings() == [1512, 1488]  // 16, then 15, and then 19 back
  })
}

test "a confirmation or a rejection with anything in its body is refused" {
  with_server(() => {
    (ann, bo) = (sign_up("ann"), sign_up("bo"))
    id = report(ann, "ann", "bo", january_4("18:30:00"))
    (to_confirm, to_reject) = ("/matches/{id}/confirm", "/matches/{id}/reject")
    expect refusal(bo.post(to_confirm, `{"winners": ["bo"], "losers": ["ann"]}`))
      == "400 unknown_name"
    for body in ["junk", "[]"] {
      expect refusal(bo.post(to_confirm, body)) == "400 bad_request"
    }

    expect refusal(bo.post(to_reject, `{"reason": "never played"}`)) == "400 unknown_name"
    expect anonymous().post(to_reject, `{"reason": "never played"}`).status() == 401
    expect progress(get("/matches/{id}")) == "pending" and ratings() == [1500, 1500]
    expect bo.post(to_confirm, "\{\}").status() == 200 and ratings() == [1516, 1484]

    [first, second] =
      ["19:00:00", "20:00:00"].map(time => report(ann, "ann", "bo", january_4(time))) else never
    expect progress(bo.call_with_bytes("POST", "/matches/{first}/confirm", [])) == "confirmed bo"
    as_json = bo.with_header("content-type", "application/json")
    expect progress(as_json.call_with_bytes("POST", "/matches/{second}/reject", [])) == "rejected"
  })
}

// ## Who is holding it up

test "a pending match shows who it's waiting for, in the report's order" {
  with_server(() => {
    [ann, _, cy, di] = ["ann", "Bo", "cy", "di"].map(name => sign_up(name)) else never
    id = report(cy, "bo ann", "di cy", february(1))
    expect waiting(get("/matches/{id}")) == "Bo ann di"
    expect waiting(confirm(ann, id)) == "di"
    expect waiting(confirm(di, id)) is none

    rejected = report(ann, "ann bo", "cy di", february(2))
    expect waiting(get("/matches/{rejected}")) == "cy di"
    expect waiting(reject(cy, rejected)) is none
    expect waiting(void(log_in("ref"), report(ann, "ann", "bo", february(3)))) is none
  })
}

test "the matches that are waiting for a player can be listed, with the other filters" {
  with_server(() => {
    (ann, bo, cy) = (sign_up("ann"), sign_up("bo"), sign_up("cy"))
    (first, second) = (report(ann, "ann", "bo", february(1)), report(cy, "bo", "cy", february(2)))
    _ = report(bo, "bo", "cy", february(3))
    expect listed("/matches?waiting_for=BO", "id") == [second, first]
    expect listed("/matches?waiting_for=ann", "id").is_empty()
    expect listed("/matches?waiting_for=bo&player=ann&status=pending", "id") == [first]
    expect listed("/matches?waiting_for=bo&status=confirmed", "id").is_empty()
    for query in ["waiting_for=nobody", "waiting_for=ref", "waiting_for=bo&player=nobody"] {
      expect get("/matches?{query}").status() == 404
    }

    next = get("/matches?waiting_for=bo&limit=1").text_at("next")
    expect listed("/matches?waiting_for=bo&from={next}", "id") == [first]

    expect confirm(bo, second).status() == 200
    start([])
    expect listed("/matches?waiting_for=bo", "id") == [first]
  })
}

// ## Ruling

test "a referee voids a match, and later ones are rated as if it was never played" {
  with_server(() => {
    (ann, bo, referee) = (sign_up("ann"), sign_up("bo"), log_in("ref"))
    (first, second) = (report(ann, "ann", "bo", february(1)), report(ann, "bo", "ann", february(2)))
    expect confirm(bo, first).int_at("points") == 16 and confirm(bo, second).int_at("points") == 17
    expect void(bo, first).status() == 403 and void(anonymous(), first).status() == 401
    expect referee.post("/matches/{first}/void", `{"reason":" "}`).status() == 400

    voided = void(referee, first)
    expect voided.text_at("status") == "voided" and not voided.contains("points")
    expect voided.text_at("voided.by") == "ref" and voided.text_at("voided.reason") == "a friendly"
    expect void(referee, first).status() == 409

    kill()
    start([])
    expect ratings() == [1484, 1516] and get("/matches/{second}").int_at("points") == 16
  })
}

test "a match that's confirmed and voided at once doesn't count" {
  with_server(() => {
    (ann, bo, referee) = (sign_up("ann"), sign_up("bo"), log_in("ref"))
    id = report(ann, "ann", "bo", february(1))
    replies = simulate(only: [], () => tasks.map_index(2, i => if i == 0 {
      void(referee, id)
    } else {
      confirm(bo, id)
    }))

    expect replies[0].status() == 200 and confirm(bo, id).contains("already_voided")
    expect ratings() == [1500, 1500]
  })
}

test "a referee can't play, report or confirm" {
  with_server(() => {
    (ann, _, referee) = (sign_up("ann"), sign_up("bo"), log_in("ref"))
    expect try_report(referee, "ref", "ann", february(1)).status() == 400
    expect try_report(referee, "bo", "ann", february(1)).status() == 403
    expect confirm(referee, report(ann, "ann", "bo", february(1))).status() == 403
  })
}

// ## A long history

// The usual limits on a request, shrunk until a short history is as much for them as a long one.
fn main_with_small_limits() -> u8 {
  serve(http.Config { cpu: 5ms, memory: 300_000 }) catch _ { return 1 }
  0
}

// Plays doubles between the plain ladder's players, five minutes apart from 2 February.
fn play_many(club: Club, count: Int) -> List<Played> {
  var rng = random.new(1), order = copy names, matches = List<Played>()
  for number in 0..count {
    if number % 500 == 0 { wait(day) }  // for the daily quota
    rng.shuffle(edit order)
    played_at = Moment.from_seconds(1_801_526_400) + 5m * number
    _ = play(club, order[..2].join(" "), order[2..4].join(" "), "{played_at}")
    matches.push(Played { winners: order[..2], losers: order[2..4] })
  }

  matches
}

fn expect_ranking_after(matches: [Played]) {
  rated = ratings_after(matches)
  expect numbers("/ranking", "rating") == names.map(name => rated[name]).sorted().reversed()
}

test "every route works on a history that's too long for an ordinary request to go through" {
  set_time_limit(120s)
  scenarios.run(main_with_small_limits, settings: referee_settings, () => {
    club = club_of("gus {names.join(" ")}")
    season = play_many(club, 1500)

    // Gus never plays again, so the others can't win back what he takes, and the change lasts.
    late = play(club, "gus", "ann", february(1))
    expect_ranking_after([Played { winners: ["gus"], losers: ["ann"] }] + season)
    expect void(log_in("ref"), late).status() == 200
    expect_ranking_after(season)
    expect numbers("/matches/{late}/revisions", "replayed").all(count => count > 1400)

    disputed = report(club["gus"], "gus", "ann", february(1))
    expect appeal(club["gus"], disputed).status() == 200
    expect object(club["ann"], disputed).status() == 200
    expect uphold(log_in("ref"), disputed).status() == 200
    expect_ranking_after([Played { winners: ["gus"], losers: ["ann"] }] + season)
    expect get("/matches/{disputed}/revisions").int_at("items.0.replayed") > 1400

    // No read may need more memory as the history grows, or get in the way of a replay.
    paths = [
      "/ranking", "/ranking", "/ranking", "/ranking", "/matches",
      "/matches?player=ann&status=pending", "/matches?waiting_for=ann", "/players",
      "/players/ann/history", "/players/ann/revisions",
    ]
    referee = log_in("ref")
    statuses = tasks.map_index(paths.size + 1, i => {
      if paths.get(i) is some(path) { get(path).status() } else { void(referee, disputed).status() }
    })

    expect statuses == List.filled(paths.size + 1, 200)
    expect_ranking_after(season)
  })
}

// ## Every route

// A referee may call every route. The body is checked before the match is, so it doesn't matter
// that they didn't play, or that there's no such match.
test "no write to a match ignores part of its body" (word: Text, body_type: scenarios.BodyType) {
  refusals: List<(Text, Text)> = [
    (json.object().put("x{word}", word).finish(), "unknown_name"),
    (json.object().put("reason", "why").put("x{word}", [1]).finish(), "unknown_name"),
    (`{"note":null}`, "unknown_name"),
    (json.quote(word), "bad_request"),
    ("\{\}x{word}", "bad_request"),
    ("reason={word.percent_encode()}", "bad_request"),
    ("null", "bad_request"),
    (" ", "bad_request"),
  ]

  with_server(() => {
    (ann, _, referee) = (sign_up("ann"), sign_up("bo"), log_in("ref"))
    id = report(ann, "ann", "bo", february(1))
    before = get("/matches").body
    writes = served_routes().filter(route => route.0 != "GET" and route.1.starts_with("/matches"))
    expect writes.size >= 7
    sender = referee.with_header("content-type", body_type.content_type)
    for (method, pattern) in writes {
      for path in scenarios.fill_in_path(pattern, [id, "0"]) {
        for (body, code) in refusals {
          expect refusal(sender.call_with_bytes(method, path, body)) == "400 {code}"
        }
      }
    }

    expect get("/matches").body == before
  })
}

fn set_up_customer(name: Str) -> Customer {
  rival_name = "{name}-rival"
  (player, rival) = (sign_up(name), sign_up(rival_name))
  _ = confirm(rival, report(player, name, rival_name, february(4)))
  _ = confirm(player, report(rival, rival_name, name, february(3)))
  _ = reject(rival, report(player, name, rival_name, february(2)))
  _ = report(player, name, rival_name, february(1))
  (referee, mistake) = (log_in("ref"), report(player, name, rival_name, february(2)))
  _ = confirm(rival, mistake)
  _ = void(referee, mistake)
  for date in [5, 6] {
    disputed = report(player, name, rival_name, february(date))
    _ = appeal(player, disputed)
    _ = object(rival, disputed)
    if date == 5 { _ = uphold(referee, disputed) }
  }

  Customer { people: [player, rival], staff: [referee] }
}

// This sends thousands of generated requests, and fails if one breaks a rule in state.stet, causes
// a panic or gets a 500.
test "no sequence of requests breaks a rule" (seed: request_search.Seed) {
  request_search.run(with_server, seed, set_up_customer)
}
