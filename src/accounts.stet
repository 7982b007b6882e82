// Joining, logging in and retiring a referee. An account can't be deleted, since other players'
// ratings depend on its matches.
import json { Json }
import logging
import server/account
import server/http { Anyone, NoLimit, Request, Response, SignedIn }
import server/members
import server/rules
import server/saved_state { Draft }
import server/verbs { Verbs }
import ./state { database, referee_role }

pub fn add_routes(edit router: http.Router<Text>) {
  router.write("POST /logout", log_out)

  // These hash a password, so they get a longer time limit. server/members limits their rates.
  router.with(members.slow, group => {
    group.write("POST /join", join)
    group.write("POST /login", log_in)
  })
}

data NewPlayer is Json { name: Text, password: account.Password }

fn join(_: Anyone<NoLimit>, request: Request, new: NewPlayer) -> Response {
  login = members.Login(new.name, new.password)
  members.sign_up_and_log_in(request, login, database, (Draft { state, .. }, member) => {
    state.add_player(member.id, member.name)
    member.to_member().to_response(201)
  })
}

fn log_in(_: Anyone<NoLimit>, request: Request) -> Response {
  members.log_in_by_name(request, database)
}

fn log_out(caller: SignedIn<Text>, request: Request) -> Response {
  members.log_out(request, caller, database)
}

// Ends a referee's sessions, and keeps them from logging in again.
pub fn retire_referee(name: Str) {
  // `by_name` would miss a referee who is named by an email address, since we never confirm one.
  found = database.members().any_by_name(name)
  if found is some(referee) and referee.role >= referee_role {
    if referee.disabled { return }
    database.change(rules.no_caller(), (_, tx) => {
      tx.allow_when_full()
      members.disable(edit tx, referee.id, members.allowed_by_app(), database)
    })
  } else {
    logging.warn("RETIRE_REFEREE doesn't name a referee, so nobody was retired")
  }
}
