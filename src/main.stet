// A table tennis ladder, whose Elo ratings allow for results that are reported late or voided.
//
// NOTES.md has the rules that must always hold, and AGENTS.md says what enforces each of them.
import cores
import settings
import system
import server/auth
import server/config
import server/http
import server/members
import server/saved_state
import ./accounts
import ./match_routes
import ./player_routes
import ./ranking_routes
import ./revision_routes
import ./state { database }

fn add_routes(edit router: http.Router<Text>) {
  accounts.add_routes(edit router)
  match_routes.add_routes(edit router)
  player_routes.add_routes(edit router)
  ranking_routes.add_routes(edit router)
  revision_routes.add_routes(edit router)
  router.health("/healthz", () => true)
}

fn sign_in(request: http.SignInRequest) -> auth.SignIn<Text> {
  members.identify_caller(request, database.members())
}

fn main() { serve(http.Config { max_body: 65_536 }) }

fn serve(limits: http.Config) {
  system.private_file_modes()  // so that this machine's other users can't read what it saves
  host = settings.host("HOST") else "127.0.0.1"
  port = settings.port("PORT") else 8080
  retiring = settings.text("RETIRE_REFEREE")
  appeal_hours = settings.int("APPEAL_HOURS", 0, 720) else 72
  appeals = match_routes.AppealSettings { time_to_reply: 1h * appeal_hours }
  http_config = http.Config { ..limits, logged_params: ["id"], staff_role: state.referee_role }

  // Check the settings first, since opening the data may upgrade it, and that can't be undone.
  http_config.validate(host)

  // One change saves every match that it replayed, however many there are.
  store_options = saved_state.Options { max_change_bytes: system.no_limit }
  with saved_state.Store = database.open(store_options), settings.Given = settings.give(appeals) {
    accounts.add_referee()

    // This comes second, so that a name that's in both settings ends up retired. If it can't be
    // saved, the server doesn't start.
    if retiring is some(name) { accounts.retire_referees(name) }
    with settings.Given = settings.give(accounts.Referees.load()) {
      cores.each(config.core_count(port), _ => {
        http.serve(
          host,
          port,
          http_config,
          sign_in,
          http.coded_errors,
          add_routes,
          store: database.upkeep(),
        )
      })
    }
  }
}
