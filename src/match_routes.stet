// Reporting matches, deciding whether they count, and reading them.
import error
import json { Json }
import settings
import system
import server/http { Anyone, Created, Request, Response, SignedIn, Staff }
import server/store
import server/verbs { Verbs }
import ./elo { Lineup }
import ./matches { Act, Appeal, Games, Match, Reason, Ruling, Status }
import ./paging { Page, PageSize }
import ./state { database, State }

pub fn add_routes(edit router: http.Router<Text>) {
  router.read("GET /matches", list)
  router.read("GET /matches/:id", show)
  router.write("POST /matches", report)
  router.write("POST /matches/:id/reject", reject)
  router.write("POST /matches/:id/appeal", appeal)
  router.write("POST /matches/:id/object", object)

  // These may replay the whole history in one change. So they can compute for as long as a request
  // may last, and only the process's own limit bounds their memory.
  router.with(http.Options { cpu: 30s, memory: system.no_limit }, group => {
    group.write("POST /matches/:id/confirm", confirm)
    group.write("POST /matches/:id/uphold", uphold)
    group.write("POST /matches/:id/void", void)
  })
}

data ActView is Json { by: Text, at: Moment }
data ReasonedView is Json { by: Text, at: Moment, reason: Text }

data AppealView is Json {
  by: Text,
  at: Moment,
  reason: Text,
  reply_by: Moment,
  rejected: ActView?,
  objections: List<ReasonedView>,
}

data MatchView is Json {
  id: Text,
  status: Status,
  winners: List<Text>,
  losers: List<Text>,
  games: Games,
  played_at: Moment,
  reported: ActView,
  confirmations: List<ActView>,
  waiting_for: List<Text>?,
  answered: ActView?,
  appeal: AppealView?,
  upheld: ReasonedView?,
  voided: ReasonedView?,
  points: Int?,  // only while it counts
}

fn act_view(state: State, act: Act) -> ActView { ActView { by: state.name_of(act.by), at: act.at } }

fn ruling_view(ruling: Ruling) -> ReasonedView {
  ReasonedView { by: ruling.referee_name, at: ruling.at, reason: ruling.reason }
}

fn appeal_view(state: State, lodged: Appeal) -> AppealView {
  AppealView {
    by: state.name_of(lodged.act.by),
    at: lodged.act.at,
    reason: lodged.reason,
    reply_by: lodged.reply_by,
    rejected: lodged.rejected.map(act => act_view(state, act)),
    objections: lodged.replies.filter_map(reply => {
      :objection(reason) = reply.kind else return none
      ReasonedView { by: state.name_of(reply.act.by), at: reply.act.at, reason }
    }),
  }
}

fn view(state: State, id: Str) -> MatchView {
  entry = error.found(state.matches.get(id))
  matches.Report { lineup, games, played_at, reported, .. } = entry.report
  MatchView {
    id,
    status: entry.status(),
    winners: state.names_of(lineup.winners),
    losers: state.names_of(lineup.losers),
    games,
    played_at,
    reported: act_view(state, reported),
    confirmations: entry.confirmations().map(act => act_view(state, act)),
    waiting_for: entry.waiting_for().map(players => state.names_of(players)),
    answered: entry.answer.map(answer => act_view(state, answer.act)),
    appeal: entry.appeal.map(lodged => appeal_view(state, lodged)),
    upheld: entry.upholding.map(ruling_view),
    voided: entry.voiding.map(ruling_view),
    points: state.history.rows.get((played_at, id))?.points,
  }
}

fn show(_: Anyone, request: Request, id: Str) -> MatchView {
  database.read(request, state => view(state, id))
}

data MatchQuery is http.Query {
  player: Text?,
  waiting_for: Text?,
  status: Status?,
  from: Text = "",
  limit: PageSize = 50,
}

// What a query asks for, with ids in place of names.
data Filter { player: Text?, waiting_for: Text?, status: Status? }

fn list(_: Anyone, request: Request, query: MatchQuery) -> Page<MatchView> {
  database.read(request, state => {
    filter = Filter {
      player: query.player.map(name => error.found(state.player_id(name))),
      waiting_for: query.waiting_for.map(name => error.found(state.player_id(name))),
      status: query.status,
    }

    match take filter.candidates(state) {
      some(indexed) => page_of(state, indexed, filter, query)
      none => page_of(state, state.matches.all(), filter, query)
    }
  })
}

type Walk<Order: store.Order<Text, Match, store.InMemory>> =
  store.Iter<Text, Match, store.InMemory, Order>

// The matches that pass the filter's narrowest part, from its index. It's none for an empty filter.
fn Filter.candidates(self, state: State) -> Walk<store.ByIndex<Text>>? {
  if @waiting_for is some(id) { return state.matches.all_with_key(it => it.waiting_for, id) }
  if @player is some(id) { return state.matches.all_with_key(it => it.player, id) }
  state.matches.all_with_key(it => it.status, (try @status).name)
}

// `waiting_for` needs no test, since it always chooses the candidates.
fn Filter.keeps(self, candidate: Match) -> Bool {
  if @player is some(id) and not candidate.report.lineup.has(id) { return false }
  @status is none or @status == candidate.status()
}

fn page_of<Order: store.Order<Text, Match, store.InMemory>>(
  state: State,
  take candidates: Walk<Order>,
  filter: Filter,
  query: MatchQuery,
) -> Page<MatchView> {
  paging.reply(candidates.reversed().page(query.from, query.limit, (id, entry) => {
    if not filter.keeps(entry) { return none }
    view(state, id)
  }))
}

data NewMatch is Json { winners: List<Text>, losers: List<Text>, games: Games, played_at: Moment }

fn report(caller: SignedIn<Text>, request: Request, new: NewMatch) -> Response {
  database.write(request, caller, (state, tx) => {
    winners = player_ids(state, "winners", new.winners)
    losers = player_ids(state, "losers", new.losers)
    error.check(
      elo.are_sides(winners, losers),
      "A match is one against one or two against two, with nobody named twice.",
      code: "bad_sides",
    )
    id = state.add_report(edit tx, Lineup { winners, losers }, new.games, new.played_at)
    Created(view(state, id)).respond()
  })
}

fn player_ids(state: State, field: Str, names: [Text]) -> List<Text> {
  claim if succeeds {
    every id in result { state.players.row(id) is not none }
  }

  names.map(
    name => error.check_field(field, state.player_id(name), "names someone who isn't a player")
  )
}

data NoFields is Json {}

// A confirmation's or a rejection's body has to be empty or an empty object. Their handlers take it
// twice because neither input is enough: `as_json` refuses what any other route would, in the same
// words, but that includes an empty body, which only the bytes show. `request.has_body()` can't
// stand in for them, since it's true of an empty body that's sent in chunks.
fn check_empty(body: http.Body, as_json: http.Later<NoFields>) {
  if not body.bytes.is_empty() { _ = as_json.read() }
}

fn confirm(
  caller: SignedIn<Text>,
  request: Request,
  id: Str,
  body: http.Body,
  as_json: http.Later<NoFields>,
) -> Response {
  check_empty(body, as_json)
  database.write(request, caller, (state, tx) => {
    state.confirm(edit tx, id)
    http.json_of(200, view(state, id))
  })
}

fn reject(
  caller: SignedIn<Text>,
  request: Request,
  id: Str,
  body: http.Body,
  as_json: http.Later<NoFields>,
) -> Response {
  check_empty(body, as_json)
  database.write(request, caller, (state, tx) => {
    state.reject(edit tx, id)
    http.json_of(200, view(state, id))
  })
}

data Grounds is Json { reason: Reason }

pub data AppealSettings { time_to_reply: Duration }

fn appeal(caller: SignedIn<Text>, request: Request, id: Str, grounds: Grounds) -> Response {
  time_to_reply = settings.Given<AppealSettings>.get().time_to_reply
  database.write(request, caller, (state, tx) => {
    state.add_appeal(edit tx, id, grounds.reason, time_to_reply)
    http.json_of(200, view(state, id))
  })
}

fn object(caller: SignedIn<Text>, request: Request, id: Str, grounds: Grounds) -> Response {
  database.write(request, caller, (state, tx) => {
    state.add_objection(edit tx, id, grounds.reason)
    http.json_of(200, view(state, id))
  })
}

fn uphold(referee: Staff<Text>, request: Request, id: Str, grounds: Grounds) -> Response {
  database.write(request, referee, (state, tx) => {
    state.uphold(edit tx, id, grounds.reason)
    http.json_of(200, view(state, id))
  })
}

fn void(referee: Staff<Text>, request: Request, id: Str, grounds: Grounds) -> Response {
  database.write(request, referee, (state, tx) => {
    state.void(edit tx, id, grounds.reason)
    http.json_of(200, view(state, id))
  })
}
