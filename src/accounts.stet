// Joining and logging in. An account can't be deleted, since other players' ratings depend on its
// matches.
import json { Json }
import server/account
import server/http { Anyone, NoLimit, Request, Response, SignedIn }
import server/members
import server/saved_state { Draft }
import server/verbs { Verbs }
import ./state { database }

pub fn add_routes(edit router: http.Router<Text>) {
  router.write("POST /logout", log_out)

  // These hash a password, so they get a longer time limit. server/members limits their rates.
  router.with(members.slow, group => {
    group.write("POST /join", join)
    group.write("POST /login", log_in)
  })
}

data NewPlayer is Json { name: Text, password: account.Password }

fn join(_: Anyone<NoLimit>, request: Request, new: NewPlayer) -> Response {
  login = members.Login(new.name, new.password)
  members.sign_up_and_log_in(request, login, database, (Draft { state, .. }, member) => {
    state.add_player(member.id, member.name)
    member.to_member().to_response(201)
  })
}

fn log_in(_: Anyone<NoLimit>, request: Request) -> Response {
  members.log_in_by_name(request, database)
}

fn log_out(caller: SignedIn<Text>, request: Request) -> Response {
  members.log_out(request, caller, database)
}
