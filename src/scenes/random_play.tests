// Takes generated and random steps on both the server and the plain ladder, which have to agree.
import random
import time
import server/scenarios { start }
import ../main { with_server }
import ../plain_elo { Draw, Played, names, rating_in, ratings_after }
import ./helpers { Club, club_of, interrupt, listed, log_in, ratings, sign_up }
import ./plain_ladder { Ladder, Seat, When, player_at }

with scenarios

// A u8 picks one of the matches so far.
type Action =
  | report(When, Draw, Seat)
  | play(When, Draw)
  | report_and_appeal(When, Draw, Seat)
  | rematch(u8, When, Seat)
  | confirm(u8, Seat)
  | confirm_by_all(u8)
  | reject(u8, Seat)
  | appeal(u8, Seat)
  | object(u8, Seat)
  | uphold(u8)
  | void(u8)
  | crash
  | switch_appeal_hours

type Actions = List<Action> where it.size <= 24

// The same players, moved round by that many places.
fn rotated(played: Played, places: Seat) -> Played {
  side = played.winners.size
  players = List.filled_by(2 * side, seat => player_at(played, (seat + places) % 4))
  Played { winners: players[..side], losers: players[side..] }
}

test "the ratings, the revisions and the ranking agree with a plain ladder" (actions: Actions) {
  with_server(() => {
    // Neither the order of joining nor a capital letter may decide a tie.
    club: Club =
      Map.of(["Flo", "cy", "Ed", "ann", "di", "Bo"], name => (name.lower_ascii(), sign_up(name)))
    referee = log_in("ref")
    var ladder = Ladder {}
    for action in actions {
      size = ladder.entries.size
      match action {
        :report(when, draw, seat) => { _ = ladder.report(club, when, draw.played(), seat) }
        :play(when, draw) => if ladder.report(club, when, draw.played(), 0) {
          ladder.confirm_by_all(club, size)
        }
        :report_and_appeal(when, draw, seat) => if ladder.report(club, when, draw.played(), seat) {
          ladder.appeal(club, size, seat)
        }
        :rematch(pick, when, places) => if size > 0 {
          _ = ladder.report(club, when, rotated(ladder.entries[pick % size].played, places), 0)
        }
        :confirm(pick, seat) => if size > 0 { ladder.confirm(club, pick % size, seat) }
        :confirm_by_all(pick) => if size > 0 { ladder.confirm_by_all(club, pick % size) }
        :reject(pick, seat) => if size > 0 { ladder.reject(club, pick % size, seat) }
        :appeal(pick, seat) => if size > 0 { ladder.appeal(club, pick % size, seat) }
        :object(pick, seat) => if size > 0 { ladder.object(club, pick % size, seat) }
        :uphold(pick) => if size > 0 { ladder.uphold(referee, pick % size) }
        :void(pick) => if size > 0 { ladder.void(referee, pick % size) }
        :crash => interrupt(:crash)
        :switch_appeal_hours => {
          ladder.appeal_hours = 72 - ladder.appeal_hours
          start(["APPEAL_HOURS={ladder.appeal_hours}"])
        }
      }
    }

    ladder.compare_with_server()
  })
}

// The test above seldom takes one match through many steps, and that's where appeals are intricate.
test "each step of many disputes over doubles agrees with the plain ladder" {
  set_time_limit(120s)
  with_server(() => {
    (club, referee) = (club_of(names.join(" ")), log_in("ref"))
    played = Played { winners: ["ann", "bo"], losers: ["cy", "di"] }
    var rng = random.new(1), ladder = Ladder {}
    for at in 0..150 {
      reporter = at % 4
      expect ladder.report(club, 0, played, reporter)
      for _ in 0..16 {
        seat = rng.below(4)
        match rng.below(12) {
          0 => ladder.reject(club, at, seat)
          1 | 2 | 3 => ladder.appeal(club, at, reporter)
          4 | 5 | 6 => ladder.object(club, at, seat)
          7 => ladder.uphold(referee, at)
          else => ladder.confirm(club, at, seat)
        }

        ladder.entries[at].compare_with_server()
      }

      ladder.void(referee, at)  // to make room for the next
    }

    expect ratings().all(rating => rating == 1500)
    for cause in ["confirmed", "upheld"] {
      expect ladder.changes["ann"].count(change => change.contains(cause)) >= 10
    }
  })
}

// Nor does it often leave several matches of the same players open at once.
test "each step of many disputes between rival reports agrees with the plain ladder" {
  set_time_limit(120s)
  with_server(() => {
    start(["APPEAL_HOURS=0"])
    (club, referee) = (club_of(names.join(" ")), log_in("ref"))
    var rng = random.new(1), ladder = Ladder { appeal_hours: 0 }
    for round in 0..40 {
      (first, side) = (ladder.entries.size, 1 + round % 2)
      played = Played { winners: names[..side], losers: names[side..2 * side] }
      for places in 0..4 {
        expect ladder.report(club, rng.below(5), rotated(played, places), 0)
        ladder.reject(club, first + places, side)
      }

      for _ in 0..24 {
        (at, seat) = (first + rng.below(4), rng.below(4))
        match rng.below(12) {
          0 => ladder.reject(club, at, seat)
          1 => ladder.void(referee, at)
          2 | 3 => ladder.uphold(referee, at)
          4 | 5 | 6 => ladder.confirm(club, at, seat)
          7 => { _ = ladder.report(club, rng.below(5), played, seat) }
          else => ladder.appeal(club, at, 0)
        }
      }

      for entry in ladder.entries[first..] { entry.compare_with_server() }
      expect ratings() == names.map(name => rating_in(ratings_after(ladder.counted()), name))
      for at in first..ladder.entries.size { ladder.void(referee, at) }
    }

    for cause in ["confirmed", "upheld"] {
      expect ladder.changes["ann"].count(change => change.contains(cause)) >= 5
    }
  })
}

// Each report is appealed at once, so that only appeals could be in the way of the next.
test "no appeals stop a report that others won, and no two close reports both count" {
  set_time_limit(120s)
  with_server(() => {
    start(["APPEAL_HOURS=0"])
    (club, referee) = (club_of(names.join(" ")), log_in("ref"))
    var rng = random.new(1), ladder = Ladder { appeal_hours: 0 }
    for round in 0..30 {
      (first, side) = (ladder.entries.size, 1 + round % 2)
      var order = copy names[..2 * side]
      for _ in 0..8 {
        rng.shuffle(edit order)
        played = Played { winners: order[..side], losers: order[side..] }
        is_news = ladder.entries[first..].all(
          entry => entry.played.losers.any(it => played.winners.has(it))
        )
        (at, seat) = (ladder.entries.size, rng.below(4))
        is_in = ladder.report(club, rng.below(5), played, seat)
        expect is_in or not is_news
        if is_in and rng.below(4) == 0 { ladder.reject(club, at, (seat + 1) % 4) }
        if is_in { ladder.appeal(club, at, seat) }
      }

      for _ in 0..8 {
        at = first + rng.below(ladder.entries.size - first)
        if rng.below(2) == 0 { ladder.uphold(referee, at) } else { ladder.confirm_by_all(club, at) }
      }

      counted =
        listed("/matches?status=confirmed", "played_at").map(it => time.parse(it) else never)
      expect counted.size > 0
      for i in 1..counted.size { expect counted.sorted()[i] - counted.sorted()[i - 1] >= 5m }
      for entry in ladder.entries[first..] { entry.compare_with_server() }
      for at in first..ladder.entries.size { ladder.void(referee, at) }
    }
  })
}
