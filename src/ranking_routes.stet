// The ranking, now or at another time.
import json { Json }
import server/http { Anyone, Request }
import server/verbs { Verbs }
import ./ranking { min_opponents, window_days }
import ./state { database }

pub fn add_routes(edit router: http.Router<Text>) { router.read("GET /ranking", show) }

data RankingQuery is http.Query { at: Moment? }

data StandingView is Json { rank: Int, name: Text, rating: Int, opponents: Int }

data RankingView is Json {
  at: Moment,
  min_opponents: Int,
  window_days: Int,
  items: List<StandingView>,
}

fn show(_: Anyone, request: Request, query: RankingQuery) -> RankingView {
  at = query.at else Clock.now()
  database.read(request, state => {
    by_name = state.players.all_by(it => it.name).keys()
    standings = ranking.standings(state.history, by_name, at)
    items = standings.map(standing => StandingView {
      rank: ranking.rank_of(standing.rating, standings),
      name: state.name_of(standing.player),
      rating: standing.rating,
      opponents: standing.opponents,
    })

    RankingView { at, min_opponents, window_days, items }
  })
}
