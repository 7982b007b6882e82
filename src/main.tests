// A scene runs the real server on a simulated network, disk and clock. These are about the server
// as a whole, and scenes/ has the others, by subject.
import json
import random
import tasks
import server/access_test { Customer }
import server/request_search
import server/scenarios { day, served_routes, set_disk_fault, wait }
import ./plain_elo { Played, names, ratings_after }
import ./scenes/helpers {
  Club, appeal, club_of, confirm, february, get, log_in, numbers, object, play, refusal, reject,
  report, sign_up, try_report, uphold, void,
}

with scenarios

pub fn with_settings(variables: [Str], scene: fn()) {
  scenarios.run(main, settings: variables, scene)
}

const referee_settings: [Str] = ["REFEREE_NAME=ref", "REFEREE_PASSWORD=a long password"]

pub fn with_server(scene: fn()) { with_settings(referee_settings, scene) }

// ## Health

test "/healthz says ok even while nothing can be saved" {
  with_server(() => {
    (ann, _) = (sign_up("ann"), sign_up("bo"))
    set_disk_fault(:full)
    expect try_report(ann, "ann", "bo", february(1)).status() == 507
    health = get("/healthz")
    expect health.status() == 200 and health.body == "ok"
  })
}

// ## A long history

// The usual limits on a request, shrunk until a short history is as much for them as a long one.
fn main_with_small_limits() -> u8 {
  serve(http.Config { cpu: 5ms, memory: 300_000 }) catch _ { return 1 }
  0
}

// Plays doubles between the plain ladder's players, five minutes apart from 2 February.
fn play_many(club: Club, count: Int) -> List<Played> {
  var rng = random.new(1), order = copy names, matches = List<Played>()
  for number in 0..count {
    if number % 500 == 0 { wait(day) }  // for the daily quota
    rng.shuffle(edit order)
    played_at = Moment.from_seconds(1_801_526_400) + 5m * number
    _ = play(club, order[..2].join(" "), order[2..4].join(" "), "{played_at}")
    matches.push(Played { winners: order[..2], losers: order[2..4] })
  }

  matches
}

fn expect_ranking_after(matches: [Played]) {
  rated = ratings_after(matches)
  expect numbers("/ranking", "rating") == names.map(name => rated[name]).sorted().reversed()
}

test "every route works on a history that's too long for an ordinary request to go through" {
  set_time_limit(120s)
  scenarios.run(main_with_small_limits, settings: referee_settings, () => {
    club = club_of("gus {names.join(" ")}")
    season = play_many(club, 1500)

    // Gus never plays again, so the others can't win back what he takes, and the change lasts.
    late = play(club, "gus", "ann", february(1))
    expect_ranking_after([Played { winners: ["gus"], losers: ["ann"] }] + season)
    expect void(log_in("ref"), late).status() == 200
    expect_ranking_after(season)
    expect numbers("/matches/{late}/revisions", "replayed").all(count => count > 1400)

    disputed = report(club["gus"], "gus", "ann", february(1))
    expect appeal(club["gus"], disputed).status() == 200
    expect object(club["ann"], disputed).status() == 200
    expect uphold(log_in("ref"), disputed).status() == 200
    expect_ranking_after([Played { winners: ["gus"], losers: ["ann"] }] + season)
    expect get("/matches/{disputed}/revisions").int_at("items.0.replayed") > 1400

    // No read may need more memory as the history grows, or get in the way of a replay.
    paths = [
      "/ranking", "/ranking", "/ranking", "/ranking", "/matches",
      "/matches?player=ann&status=pending", "/matches?waiting_for=ann", "/players",
      "/players/ann/history", "/players/ann/revisions",
    ]
    referee = log_in("ref")
    statuses = tasks.map_index(paths.size + 1, i => {
      if paths.get(i) is some(path) { get(path).status() } else { void(referee, disputed).status() }
    })

    expect statuses == List.filled(paths.size + 1, 200)
    expect_ranking_after(season)
  })
}

// ## Every route

// A referee may call every route. The body is checked before the match is, so it doesn't matter
// that they didn't play, or that there's no such match.
test "no write to a match ignores part of its body" (word: Text, body_type: scenarios.BodyType) {
  refusals: List<(Text, Text)> = [
    (json.object().put("x{word}", word).finish(), "unknown_name"),
    (json.object().put("reason", "why").put("x{word}", [1]).finish(), "unknown_name"),
    (`{"note":null}`, "unknown_name"),
    (json.quote(word), "bad_request"),
    ("\{\}x{word}", "bad_request"),
    ("reason={word.percent_encode()}", "bad_request"),
    ("null", "bad_request"),
    (" ", "bad_request"),
  ]

  with_server(() => {
    (ann, _, referee) = (sign_up("ann"), sign_up("bo"), log_in("ref"))
    id = report(ann, "ann", "bo", february(1))
    before = get("/matches").body
    writes = served_routes().filter(route => route.0 != "GET" and route.1.starts_with("/matches"))
    expect writes.size >= 7
    sender = referee.with_header("content-type", body_type.content_type)
    for (method, pattern) in writes {
      for path in scenarios.fill_in_path(pattern, [id, "0"]) {
        for (body, code) in refusals {
          expect refusal(sender.call_with_bytes(method, path, body)) == "400 {code}"
        }
      }
    }

    expect get("/matches").body == before
  })
}

fn set_up_customer(name: Str) -> Customer {
  rival_name = "{name}-rival"
  (player, rival) = (sign_up(name), sign_up(rival_name))
  _ = confirm(rival, report(player, name, rival_name, february(4)))
  _ = confirm(player, report(rival, rival_name, name, february(3)))
  _ = reject(rival, report(player, name, rival_name, february(2)))
  _ = report(player, name, rival_name, february(1))
  (referee, mistake) = (log_in("ref"), report(player, name, rival_name, february(2)))
  _ = confirm(rival, mistake)
  _ = void(referee, mistake)
  for date in [5, 6] {
    disputed = report(player, name, rival_name, february(date))
    _ = appeal(player, disputed)
    _ = object(rival, disputed)
    if date == 5 { _ = uphold(referee, disputed) }
  }

  Customer { people: [player, rival], staff: [referee] }
}

// This sends thousands of generated requests, and fails if one breaks a rule in state.stet, causes
// a panic or gets a 500.
test "no sequence of requests breaks a rule" (seed: request_search.Seed) {
  request_search.run(with_server, seed, set_up_customer)
}
