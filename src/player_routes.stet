// What anyone may read about players.
import json { Json }
import server/http { Anyone, Request }
import server/verbs { Verbs }
import ./paging { Page, PageQuery }
import ./state { database }

pub fn add_routes(edit router: http.Router<Text>) { router.read("GET /players", list) }

data PlayerView is Json { name: Text, rating: Int }

fn list(_: Anyone, request: Request, query: PageQuery) -> Page<PlayerView> {
  database.read(request, state => {
    by_name = state.players.all_by(it => it.name)
    paging.reply(by_name.page(query.from, query.limit, (id, player) => PlayerView {
      name: player.name,
      rating: state.history.rating(id),
    }))
  })
}
