// The ranking, now or at another time.
import json { Json }
import unicode
import server/http { Anyone, Request }
import server/verbs { Verbs }
import ./dates
import ./ranking { Standing, min_opponents, opponent_count, window_days }
import ./state { database, State }

pub fn add_routes(edit router: http.Router<Text>) {
  // A ranking goes through every match in its window, in turns with other requests. With the usual
  // limit, a long one would be stopped whenever its core was busy, as with a replay.
  router.with(http.Options { cpu: 30s }, group => group.read("GET /ranking", show))
}

data RankingQuery is http.Query { at: Moment? }

data StandingView is Json { rank: Int, name: Text, rating: Int, opponents: Int }

data RankingView is Json {
  at: Moment,
  min_opponents: Int,
  window_days: Int,
  items: List<StandingView>,
}

fn show(_: Anyone, request: Request, query: RankingQuery) -> RankingView {
  claim before view(_, at) { query.at is none or query.at == at }
  claim if succeeds {
    any view(_, _) returned shown { shown == result }
  }

  // From the start of year 1 to the end of 9999.
  claim if succeeds { -62_135_596_800 <= result.at.seconds() < 253_402_300_800 }

  at = query.at else Clock.now()
  dates.check_year(at)
  database.read(request, state => view(state, at))
}

fn view(state: State, at: Moment) -> RankingView {
  spec ranked = ranked_players(state, at)
  claim result.at == at and result.items.size == ranked.size
  claim every i, item in result.items {
    ranked.get(i) is some(standing)
      and item.name == state.players.row(standing.player)?.name
      and item.rating == standing.rating
      and item.opponents == standing.opponents
  }

  claim every item in result.items {
    item.rank == 1 + result.items.count(other => other.rating > item.rating)
  }

  standings = ranked_players(state, at)
  items = standings.map(standing => StandingView {
    rank: ranking.rank_of(standing.rating, standings),
    name: state.name_of(standing.player),
    rating: standing.rating,
    opponents: standing.opponents,
  })

  RankingView { at, min_opponents, window_days, items }
}

fn ranked_players(state: State, at: Moment) -> List<Standing> {
  claim every player: Text {
    result.any(standing => standing.player == player)
      == (state.players.row(player) is not none
        and opponent_count(state.history, player, at) >= min_opponents)
  }

  claim result.all_distinct(standing => standing.player)
  claim every standing in result {
    standing.opponents == opponent_count(state.history, standing.player, at)
  }

  claim if state.history.is_sound() {
    every standing in result {
      standing.rating == state.history.true_rating(standing.player, ranking.slot_after(at))
    }
  }

  claim every i in 1..result.size {
    (above, below) = (result[i - 1], result[i])
    above.rating > below.rating
      or (above.rating == below.rating and is_in_name_order(state, above.player, below.player))
  }

  ranking.standings(state.history, players_by_name(state), at)
}

// This sorts them, since a proof doesn't know that a walk by an index has each row only once.
fn players_by_name(state: State) -> List<Text> {
  claim every player: Text {
    result.has(player) == (state.players.row(player) is not none)
  }

  claim result.all_distinct(player => player)
  claim every j in 0..result.size {
    every i in 0..j { is_in_name_order(state, result[i], result[j]) }
  }

  var players =
    state.players.all().to_list().map(((id, player)) => (id, unicode.name_key(player.name)))
  players.sort_by(player => player.1[..])
  players.map(player => player.0)
}

spec fn is_in_name_order(state: State, first_id: Str, second_id: Str) -> Bool {
  state.players.row(first_id) is some(first)
    and state.players.row(second_id) is some(second)
    and unicode.name_key(first.name) <= unicode.name_key(second.name)
}
