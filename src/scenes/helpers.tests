// What a scene can send to the simulated server, and how it reads the replies.
import json
import time
import server/scenarios {
  Reply, TestClient, anonymous, as_user, kill, power_loss, send_sigterm, start,
}

// ## Reading a reply

pub fn refusal(reply: Reply) -> Text { "{reply.status()} {reply.text_at("error")}" }

pub fn time_at(reply: Reply, field: Str) -> Moment { time.parse(reply.text_at(field)) else never }

// The path to each item of one of the reply's lists, such as "items.0" and "items.1".
pub fn item_paths(reply: Reply, list: Str) -> List<Text> {
  List.filled_by(reply.int_at("{list}.size"), i => "{list}.{i}")
}

// The status of the match in a reply, and then who has confirmed it.
pub fn progress(reply: Reply) -> Text {
  expect reply.status() == 200
  confirmers = item_paths(reply, "confirmations").map(item => reply.text_at("{item}.by"))
  ([reply.text_at("status")] + confirmers).join(" ")
}

// The names in a match's `waiting_for`, with spaces between them.
pub fn waiting(reply: Reply) -> Text? {
  expect reply.status() == 200
  if not reply.contains(`"waiting_for"`) { return none }
  item_paths(reply, "waiting_for").map(item => reply.text_at(item)).join(" ")
}

pub fn time_to_reply(reply: Reply) -> Duration {
  time_at(reply, "appeal.reply_by") - time_at(reply, "appeal.at")
}

// ## Reading the ladder

pub fn get(path: Str) -> Reply { anonymous().get(path) }

// These fields of each item in a list. Spaces come between the fields, and between their values.
pub fn listed(path: Str, fields: Str) -> List<Text> {
  reply = get(path)
  item_paths(reply, "items").map(item => {
    fields.words().map(field => reply.text_at("{item}.{field}")).join(" ")
  })
}

// One field of each item, which has to be a JSON number.
pub fn numbers(path: Str, field: Str) -> List<Int> {
  reply = get(path)
  item_paths(reply, "items").map(item => reply.int_at("{item}.{field}"))
}

// Everyone's rating, in the order of their names.
pub fn ratings() -> List<Int> { numbers("/players", "rating") }

pub fn revision_count(id: Str) -> Int { get("/matches/{id}/revisions").int_at("items.size") }

// ## Accounts

fn credentials(name: Str) -> Text {
  json.object().put("name", name).put("password", "a long password").finish()
}

pub fn try_join(name: Str) -> Reply { anonymous().post("/join", credentials(name)) }
pub fn try_login(name: Str) -> Reply { anonymous().post("/login", credentials(name)) }

pub fn sign_up(name: Str) -> TestClient { as_user(name).with_login(try_join(name)) }
pub fn log_in(name: Str) -> TestClient { as_user(name).with_login(try_login(name)) }

pub type Club = Map<Text, TestClient>

pub fn club_of(players: Str) -> Club {
  Map.of(players.words().list(), name => (name, sign_up(name)))
}

// ## Reporting a match

// Scenes start on 1 March 2027, so these times are in the past.
pub fn february(date: Int) -> Text { "2027-02-{date.zero_pad(2)}T12:00:00Z" }
pub fn january_4(time: Str) -> Text { "2027-01-04T{time}Z" }

// Each side is its names, with a space between them.
pub fn report_body(winners: Str, losers: Str, played_at: Str) -> Text {
  json.object()
    .put("winners", winners.words().list())
    .put("losers", losers.words().list())
    .put("games", [[11, 7]])
    .put("played_at", played_at)
    .finish()
}

pub fn try_report(by: TestClient, winners: Str, losers: Str, played_at: Str) -> Reply {
  by.post("/matches", report_body(winners, losers, played_at))
}

// Returns the new match's id.
pub fn report(by: TestClient, winners: Str, losers: Str, played_at: Str) -> Text {
  try_report(by, winners, losers, played_at).text_at("id")
}

// ## Acting on a match

pub fn confirm(by: TestClient, id: Str) -> Reply { by.post("/matches/{id}/confirm", "") }
pub fn reject(by: TestClient, id: Str) -> Reply { by.post("/matches/{id}/reject", "") }

pub fn appeal(by: TestClient, id: Str) -> Reply {
  by.post("/matches/{id}/appeal", `{"reason":"we did play"}`)
}

pub fn object(by: TestClient, id: Str) -> Reply {
  by.post("/matches/{id}/object", `{"reason":"we never played"}`)
}

pub fn uphold(by: TestClient, id: Str) -> Reply {
  by.post("/matches/{id}/uphold", `{"reason":"I saw it"}`)
}

pub fn void(by: TestClient, id: Str) -> Reply {
  by.post("/matches/{id}/void", `{"reason":"a friendly"}`)
}

// A winner reports the match, and the losers confirm it.
pub fn play(club: Club, winners: Str, losers: Str, played_at: Str) -> Text {
  id = report(club[winners.cut(' ').0], winners, losers, played_at)
  for loser in losers.words() { expect confirm(club[loser], id).status() == 200 }
  id
}

// ## Restarting the server

pub type Interruption = nothing | restart | crash | power_cut

pub fn interrupt(how: Interruption) {
  match how {
    :nothing => return
    :restart => send_sigterm()
    :crash => kill()
    :power_cut => power_loss()
  }

  start([])
}
