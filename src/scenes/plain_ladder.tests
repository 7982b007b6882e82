// A slow, obvious model of the whole service. Each step is sent to the server too, whose reply has
// to be the one that the model expects. It calls nothing of the program's.
import server/scenarios { TestClient, day }
import ../plain_elo { Played, names, rating_in, ratings_after }
import ./helpers {
  Club, appeal, confirm, get, item_paths, listed, object, progress, ratings, refusal, reject,
  time_to_reply, try_report, uphold, void, waiting,
}

// With so few times, many matches tie, or are just under or just 5 minutes apart.
const delays = [0s, 1us, 1m, 5m, 10m, day, day + 5m - 1us, day * 2]

pub type When = Int where 0 <= it < delays.size

pub type Seat = Int where 0 <= it <= 3  // a player's place in a match, with the winners first

pub fn player_at(played: Played, seat: Seat) -> Text {
  players = played.winners + played.losers
  players[seat % players.size]
}

fn everyone_in(played: Played) -> List<Text> { (played.winners + played.losers).sorted() }

// ## One match

pub data Entry {
  id: Text,
  played_at: Moment,
  played: Played,
  reporter: Text,
  agreed: Set<Text>,
  disputing: Set<Text> = Set(),
  confirmers: List<Text> = [],
  rejecters: List<Text> = [],
  objectors: List<Text> = [],
  appeal_hours: Int? = none,  // once it's appealed
  status: Text = "pending",
}

fn Entry.is_closed(self) -> Bool { @status == "rejected" or @status == "voided" }

fn Entry.is_open(self) -> Bool { @status == "pending" or @status == "appealed" }

fn Entry.dispute(edit self, player: Str) {
  _ = @agreed.swap_remove(player)
  @disputing.add(player)
}

fn Entry.waiting_for(self) -> List<Text> {
  if not @is_open() { return [] }
  var names_due = Set.of(@played.losers).difference(@agreed).union(@disputing)
  if not @agreed.has_any(Set.of(@played.winners)) { names_due.extend(@played.winners) }
  (@played.winners + @played.losers).filter(name => names_due.has(name))
}

fn Entry.is_close_to(self, played: Played, played_at: Moment) -> Bool {
  max(@played_at - played_at, played_at - @played_at) < 5m
    and everyone_in(@played) == everyone_in(played)
}

// ## The ladder

// `changes` has each player's revisions, latest first, as the match, the cause and both ratings.
// Hardly any time passes, so `reply_by` only comes if `appeal_hours` was 0.
pub data Ladder {
  entries: List<Entry> = [],
  changes: Map<Text, List<Text>> = Map(),
  appeal_hours: Int = 72,
}

pub fn Ladder.counted(self) -> List<Played> {
  counted = @entries.filter(entry => entry.status == "confirmed")
  counted.sorted_by(entry => entry.played_at).map(entry => entry.played)
}

fn Ladder.revise(edit self, at: Int, cause: Str) {
  was = ratings_after(@counted())
  @entries[at].status = if cause == "voided" { "voided" } else { "confirmed" }
  now = ratings_after(@counted())
  for name in names {
    (before, after) = (rating_in(was, name), rating_in(now, name))
    if before == after { continue }
    @changes.get_or_insert(name, []).insert(0, "{@entries[at].id} {cause} {before} {after}")
  }
}

fn Ladder.has_room_for(self, played: Played, played_at: Moment) -> Bool {
  @entries.all(entry => {
    has_other_winners = Set.of(entry.played.winners) != Set.of(played.winners)
    entry.is_closed()
      or not entry.is_close_to(played, played_at)
      or (entry.status == "appealed" and has_other_winners)
  })
}

fn Ladder.already_counts(self, played: Played, played_at: Moment) -> Bool {
  @entries.any(entry => entry.status == "confirmed" and entry.is_close_to(played, played_at))
}

// ## Steps

// Returns false if these players already have a close match that this would repeat.
pub fn Ladder.report(edit self, club: Club, when: When, played: Played, seat: Seat) -> Bool {
  played_at = Moment.from_seconds(1_801_483_200) + delays[when]  // from noon on 1 February
  reporter = player_at(played, seat)
  reply =
    try_report(club[reporter], played.winners.join(" "), played.losers.join(" "), "{played_at}")
  is_new = @has_room_for(played, played_at)
  expect reply.status() == if is_new { 201 } else { 409 }
  if is_new {
    id = reply.text_at("id")
    @entries.push(Entry { id, played_at, played, reporter, agreed: Set.of([reporter]) })
  }

  is_new
}

pub fn Ladder.confirm(edit self, club: Club, at: Int, seat: Seat) {
  Entry { id, played_at, played, reporter, confirmers, status, .. } = copy @entries[at]
  player = player_at(played, seat)
  reply = confirm(club[player], id)
  is_awaited = status == "appealed" and @entries[at].waiting_for().has(player)
  is_own_win = played.winners.has(player) and played.winners.has(reporter)
  if not is_awaited and (player == reporter or is_own_win) {
    expect refusal(reply) == "403 not_an_opponent"
  } else if not @entries[at].is_open() {
    expect refusal(reply) == "409 already_{status}"
  } else if not is_awaited and confirmers.has(player) {
    expect refusal(reply) == "409 already_answered"
  } else {
    var entry = copy @entries[at]
    entry.confirmers.push(player)
    entry.agreed.add(player)
    _ = entry.disputing.swap_remove(player)
    would_count = entry.waiting_for().is_empty()
    if would_count and @already_counts(played, played_at) {
      expect refusal(reply) == "409 already_reported"
      return
    }

    expect reply.status() == 200
    @entries[at] = entry
    if would_count { @revise(at, "confirmed") }
  }
}

pub fn Ladder.confirm_by_all(edit self, club: Club, at: Int) {
  for seat in 0..2 * @entries[at].played.winners.size { @confirm(club, at, seat) }
}

pub fn Ladder.reject(edit self, club: Club, at: Int, seat: Seat) {
  Entry { id, played, reporter, status, .. } = copy @entries[at]
  player = player_at(played, seat)
  reply = reject(club[player], id)
  if status == "pending" or (status == "appealed" and player == reporter) {
    expect reply.status() == 200
    @entries[at].status = "rejected"
    @entries[at].rejecters.push(player)
    @entries[at].dispute(player)
  } else {
    expect refusal(reply) == "409 already_{status}"
  }
}

pub fn Ladder.appeal(edit self, club: Club, at: Int, seat: Seat) {
  Entry { id, played_at, played, reporter, rejecters, status, .. } = copy @entries[at]
  player = player_at(played, seat)
  reply = appeal(club[player], id)
  if player != reporter {
    expect refusal(reply) == "403 not_the_reporter"
  } else if status != "pending" and (status != "rejected" or rejecters.has(reporter)) {
    expect refusal(reply) == "409 already_{status}"
  } else if status == "rejected" and @already_counts(played, played_at) {
    expect refusal(reply) == "409 already_reported"
  } else {
    expect reply.status() == 200
    @entries[at].status = "appealed"
    @entries[at].appeal_hours = @appeal_hours
  }
}

pub fn Ladder.object(edit self, club: Club, at: Int, seat: Seat) {
  Entry { id, played, reporter, objectors, status, .. } = copy @entries[at]
  player = player_at(played, seat)
  reply = object(club[player], id)
  if player == reporter {
    expect refusal(reply) == "403 not_an_opponent"
  } else if status != "appealed" {
    expect refusal(reply) == "409 not_appealed"
  } else if objectors.has(player) {
    expect refusal(reply) == "409 already_answered"
  } else {
    expect reply.status() == 200
    @entries[at].objectors.push(player)
    @entries[at].dispute(player)
  }
}

pub fn Ladder.uphold(edit self, referee: TestClient, at: Int) {
  entry = copy @entries[at]
  reply = uphold(referee, entry.id)
  if entry.status != "appealed" {
    expect refusal(reply) == "409 not_appealed"
  } else if entry.appeal_hours != 0
      and entry.waiting_for().any(name => not entry.objectors.has(name)) {
    expect refusal(reply) == "409 too_soon"
  } else if @already_counts(entry.played, entry.played_at) {
    expect refusal(reply) == "409 already_reported"
  } else {
    expect reply.status() == 200
    @revise(at, "upheld")
  }
}

pub fn Ladder.void(edit self, referee: TestClient, at: Int) {
  is_closed = @entries[at].is_closed()
  expect void(referee, @entries[at].id).status() == if is_closed { 409 } else { 200 }
  if not is_closed { @revise(at, "voided") }
}

// ## Comparing

pub fn Entry.compare_with_server(self) {
  shown = get("/matches/{@id}")
  expect progress(shown).lower_ascii() == ([@status] + @confirmers).join(" ")
  expect (waiting(shown) else "").lower_ascii() == @waiting_for().join(" ")
  expect shown.contains(`"appeal"`) == (@appeal_hours is not none)
  hours = @appeal_hours else return
  expect time_to_reply(shown) == 1h * hours
  expect @objectors
    == item_paths(shown, "appeal.objections").map(item => shown.text_at("{item}.by").lower_ascii())
}

pub fn Ladder.compare_with_server(self) {
  (counted, rated) = (@counted(), ratings_after(@counted()))
  expect ratings() == names.map(name => rating_in(rated, name))
  for entry in @entries { entry.compare_with_server() }

  var ranked = List<(Int, Text, Int)>()
  for name in names {
    expect listed("/players/{name}/revisions", "match_id cause before after")
      == (@changes.get(name) else [])
    expect listed("/matches?waiting_for={name}", "id")
      == @entries.filter(entry => entry.waiting_for().has(name)).map(entry => entry.id).reversed()
    opponents = names.count(other => counted.any(played => {
      (played.winners.has(name) and played.losers.has(other))
        or (played.losers.has(name) and played.winners.has(other))
    }))

    if opponents >= 3 { ranked.push((-rating_in(rated, name), name, opponents)) }
  }

  expect listed("/ranking", "rank name rating opponents").map(row => row.lower_ascii())
    == ranked.sorted()
      .map(row => "{1 + ranked.count(other => other.0 < row.0)} {row.1} {-row.0} {row.2}")
}
