// What each confirmation or ruling did to the ratings at the time, by match and by player.
import error
import json { Json }
import unicode
import server/http { Anyone, Request }
import server/verbs { Verbs }
import ./paging { Page, PageQuery }
import ./state { Cause, database, Revision, State }
import ./tracing { Link }

pub fn add_routes(edit router: http.Router<Text>) {
  router.read("GET /matches/:id/revisions", list_for_match)
  router.read("GET /players/:name/revisions", list_for_player)
}

data EffectView is Json { name: Text, before: Int, after: Int }
data RevisionView is Json { cause: Cause, at: Moment, replayed: Int, changed: List<EffectView> }

fn revision_view(state: State, revision: Revision) -> RevisionView {
  var changed = revision.traced.effects.map(effect => {
    EffectView { name: state.name_of(effect.player), before: effect.before, after: effect.after }
  })

  changed.sort_by(effect => unicode.name_key(effect.name))
  RevisionView {
    cause: revision.cause,
    at: revision.at,
    replayed: revision.traced.replayed,
    changed,
  }
}

fn list_for_match(_: Anyone, request: Request, id: Str, query: PageQuery) -> Page<RevisionView> {
  database.read(request, state => {
    _ = error.found(state.matches.get(id))
    latest_first = state.revisions.all_with_key(it => it.match_id, id).reversed()
    page = latest_first.page(query.from, query.limit, (_, row) => revision_view(state, row))
    paging.reply(page)
  })
}

data LinkView is Json {
  match_id: Text,
  played_at: Moment,
  winners: List<Text>,
  losers: List<Text>,
  carried_by: Text,
  points_before: Int,
  points_after: Int,
}

fn link_view(state: State, link: Link) -> LinkView {
  (played_at, match_id) = link.slot
  entry = state.matches.get(match_id) else panic("matches are never removed")
  LinkView {
    match_id,
    played_at,
    winners: state.names_of(entry.report.lineup.winners),
    losers: state.names_of(entry.report.lineup.losers),
    carried_by: state.name_of(link.carrier),
    points_before: link.points_before,
    points_after: link.points_after,
  }
}

data ChainView is Json {
  match_id: Text,
  cause: Cause,
  at: Moment,
  before: Int,
  after: Int,
  chain: List<LinkView>,
}

fn chain_view(state: State, revision: Revision, player: Str) -> ChainView {
  Revision { match_id, cause, at, traced } = revision
  effect = traced.effects.first_where(each => each.player == player)
    else panic("it was found by this player")
  chain = traced.chain(effect).map(link => link_view(state, link))
  ChainView { match_id, cause, at, before: effect.before, after: effect.after, chain }
}

fn list_for_player(_: Anyone, request: Request, name: Str, query: PageQuery) -> Page<ChainView> {
  database.read(request, state => {
    player = error.found(state.player_id(name))
    latest_first = state.revisions.all_with_key(it => it.player, player).reversed()
    page = latest_first.page(query.from, query.limit, (_, row) => chain_view(state, row, player))
    paging.reply(page)
  })
}
