// What anyone may read about players.
import error
import json { Json }
import server/http { Anyone, Request }
import server/verbs { Verbs }
import ./paging { Page, PageQuery }
import ./state { database, State }

pub fn add_routes(edit router: http.Router<Text>) {
  router.read("GET /players", list)
  router.read("GET /players/:name", show)
  router.read("GET /players/:name/history", list_steps)
}

data PlayerView is Json { name: Text, rating: Int }

fn view(state: State, id: Str) -> PlayerView {
  claim result.name == state.players.row(id)?.name
  claim if state.history.is_sound() { result.rating == state.history.true_rating(id, none) }

  PlayerView { name: state.name_of(id), rating: state.history.rating(id) }
}

fn list(_: Anyone, request: Request, query: PageQuery) -> Page<PlayerView> {
  database.read(request, state => {
    by_name = state.players.all_by(it => it.name)
    paging.reply(by_name.page(query.from, query.limit, (id, _) => view(state, id)))
  })
}

fn show(_: Anyone, request: Request, name: Str) -> PlayerView {
  database.read(request, state => view(state, error.found(state.player_id(name))))
}

// What one match did to one player's rating.
data StepView is Json {
  match_id: Text,
  played_at: Moment,
  winners: List<Text>,
  losers: List<Text>,
  before: Int,
  after: Int,
}

fn list_steps(_: Anyone, request: Request, name: Str, query: PageQuery) -> Page<StepView> {
  database.read(request, state => {
    player = error.found(state.player_id(name))
    latest_first = state.history.rows.all_with_key(it => it.player, player).reversed()
    paging.reply(
      latest_first.page(query.from, query.limit, ((played_at, match_id), rated) => StepView {
        match_id,
        played_at,
        winners: state.names_of(rated.lineup.winners),
        losers: state.names_of(rated.lineup.losers),
        before: rated.before(player),
        after: rated.after(player),
      })
    )
  })
}
