// Joining, logging in, and adding and retiring referees. An account can't be deleted, since other
// players' ratings depend on its matches.
//
// Two spellings are one name if they have the same `unicode.name_key`. server/members tells some of
// those apart, such as ß and ss, so each name has to be looked up here before it's passed on.
import json { Json }
import logging
import settings
import unicode
import server/account
import server/http { Anyone, NoLimit, Request, Response, SignedIn }
import server/members { Member }
import server/rules
import server/saved_state { Draft }
import server/verbs { Verbs }
import ./state { database, name_is_taken, referee_role }

pub fn add_routes(edit router: http.Router<Text>) {
  router.write("POST /logout", log_out)

  // These hash a password, so they get a longer time limit. server/members limits their rates.
  router.with(members.slow, group => {
    group.write("POST /join", join)
    group.write("POST /login", log_in)
  })
}

// Every referee, retired or not, in the order added. Only a start can change them, so a request is
// given this list, and needn't search all of the accounts.
pub type Referees { accounts: List<Member> }

pub fn Referees.load() -> Referees {
  Referees { accounts: database.members().list().items.filter(it => it.role >= referee_role) }
}

// Data from earlier releases may have several.
fn Referees.named(self, name: Str) -> List<Member> {
  key = unicode.name_key(name)
  @accounts.filter(referee => unicode.name_key(referee.name) == key)
}

// The account that a spelling reaches. If several have that name, server/members' choice comes
// first, since their owners have always logged in by it.
fn find_account(name: Str, referees: Referees) -> Member? {
  // `by_name` would miss someone who is named by an email address, since we never confirm one.
  if database.members().any_by_name(name) is some(member) { return member }
  if database.state().player_id(name) is some(id) { return database.members().get(id) }
  referees.named(name).first()
}

data NewPlayer is Json { name: Text, password: account.Password }

fn join(_: Anyone<NoLimit>, request: Request, new: NewPlayer) -> Response {
  login = members.Login(new.name, new.password)
  members.sign_up_and_log_in(request, login, database, (Draft { state, .. }, member) => {
    if not settings.Given<Referees>.get().named(member.name).is_empty() { fail name_is_taken() }
    state.add_player(member.id, member.name)
    member.to_member().to_response(201)
  })
}

fn log_in(_: Anyone<NoLimit>, request: Request) -> Response {
  var login = members.login_in(request, "name")
  if find_account(login.name, settings.Given<Referees>.get()) is some(member) {
    login.name = member.name
  }

  members.log_in(request, login, database, (_, member) => member.to_response())
}

fn log_out(caller: SignedIn<Text>, request: Request) -> Response {
  members.log_out(request, caller, database)
}

// Adds the referee whom REFEREE_NAME names, unless someone already has that name.
pub fn add_referee() {
  name = settings.text("REFEREE_NAME") else return
  match find_account(name, Referees.load()) {
    none => members.add_admin_from_env("REFEREE_NAME", "REFEREE_PASSWORD", database, referee_role)
    some(holder) => if holder.role < referee_role or holder.disabled {
      // This begins as the library's own warnings about that setting do.
      logging.line(:warn, "WARNING: REFEREE_NAME is already taken, so no referee was added")
    }
  }
}

// Ends the sessions of every referee who has this name, and keeps them from logging in again.
pub fn retire_referees(name: Str) {
  named = Referees.load().named(name)
  if named.is_empty() {
    logging.warn("RETIRE_REFEREE doesn't name a referee, so nobody was retired")
  }

  serving = named.filter(referee => not referee.disabled)
  if serving.is_empty() { return }
  database.change(rules.no_caller(), (_, tx) => {
    tx.allow_when_full()
    for referee in serving {
      members.disable(edit tx, referee.id, members.allowed_by_app(), database)
    }
  })
}
