// A table tennis ladder, whose Elo ratings allow for results that are reported late or voided.
//
// What must never happen, and what stops it:
// - A rating differs from a full replay of the confirmed matches. history.stet proves that of each
//   edit, and `State.rules` of every route.
// - A match makes or destroys points. The claims in elo.stet rule that out.
// - A match counts as the loss of someone who hasn't agreed, unless a referee upheld it after
//   they'd objected or `reply_by` had come. `State.rules` refuses that, whichever route tries.
// - A player upholds or voids a match, or its report, a confirmation, a rejection, its appeal, an
//   objection or a ruling is altered or lost. `State.rules` refuses those too.
// - One match counts twice. `State.rules` refuses a new one if its players already have a match
//   less than 5 minutes from it that's pending, confirmed, or appealed with the same winners. If
//   that one is confirmed, it refuses the appeal of a rejected match too, and lets no other begin
//   to count, unless the pair is plainly older than the rule.
// - An appeal keeps out a report that other players won. Only appeals with the same winners are
//   searched, which main.tests compares with a plain ladder.
// - A match that doesn't count holds off an appeal. Only confirmed ones are searched, which
//   main.tests compares with a plain ladder.
// - An appeal changes another match, or a rating. See the claims of `State.add_appeal`.
// - A confirmation or a rejection succeeds while ignoring its body. Each refuses any but an empty
//   one, and main.tests sends stray fields to every route that writes to a match.
// - A retired referee changes something. Their account is disabled before any request is served,
//   and package.stet lets no code enable it or free its name.
// - Another spelling of a name misses its account, or gets a new one. accounts.stet looks up each
//   name that it's given, and main.tests tries every letter whose capitals are awkward.
// - Someone is ranked twice, out of place or with too few recent opponents, or is left out with
//   enough. See the claims in ranking.stet and ranking_routes.stet.
// - Matches played at the same moment are rated out of the order reported. Their ids order them,
//   and `State.rules` refuses an id that sorts before an earlier one.
// - A rating changes with no trace, or a false one. `State.rules` refuses an edit to the history
//   unless a revision names its match and the changed ratings. That's also proved of every route,
//   and so are the chains, by the claims in tracing.stet.
// - An edit replays a match that it didn't affect. See the claims of `History.insert` and `remove`.
// - A confirmation, a ruling or a ranking is refused because the history is long. Those routes have
//   higher limits than the rest, and a ranking holds one match at a time, which leaves the memory
//   for a replay. main.tests and slow/long_history.py try them together.

import cores
import settings
import system
import server/auth
import server/config
import server/http
import server/members
import server/saved_state
import ./accounts
import ./match_routes
import ./player_routes
import ./ranking_routes
import ./revision_routes
import ./state { database }

fn add_routes(edit router: http.Router<Text>) {
  accounts.add_routes(edit router)
  match_routes.add_routes(edit router)
  player_routes.add_routes(edit router)
  ranking_routes.add_routes(edit router)
  revision_routes.add_routes(edit router)
  router.health("/healthz", () => true)
}

fn sign_in(request: http.SignInRequest) -> auth.SignIn<Text> {
  members.identify_caller(request, database.members())
}

fn main() { serve(http.Config { max_body: 65_536 }) }

fn serve(limits: http.Config) {
  system.private_file_modes()  // so that this machine's other users can't read what it saves
  host = settings.host("HOST") else "127.0.0.1"
  port = settings.port("PORT") else 8080
  retiring = settings.text("RETIRE_REFEREE")
  appeal_hours = settings.int("APPEAL_HOURS", 0, 720) else 72
  appeals = match_routes.AppealSettings { time_to_reply: 1h * appeal_hours }
  http_config = http.Config { ..limits, logged_params: ["id"], staff_role: state.referee_role }

  // Check the settings first, since opening the data may upgrade it, and that can't be undone.
  http_config.validate(host)

  // One change saves every match that it replayed, however many there are.
  store_options = saved_state.Options { max_change_bytes: system.no_limit }
  with saved_state.Store = database.open(store_options), settings.Given = settings.give(appeals) {
    accounts.add_referee()

    // This comes second, so that a name that's in both settings ends up retired. If it can't be
    // saved, the server doesn't start.
    if retiring is some(name) { accounts.retire_referees(name) }
    with settings.Given = settings.give(accounts.Referees.load()) {
      cores.each(config.core_count(port), _ => {
        http.serve(
          host,
          port,
          http_config,
          sign_in,
          http.coded_errors,
          add_routes,
          store: database.upkeep(),
        )
      })
    }
  }
}
