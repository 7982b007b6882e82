// Joining, logging out, adding and retiring a referee, and the spellings of a name.
import unicode
import server/scenarios { TestClient, anonymous, as_user, checkpoint, kill, power_loss, start }
import ../main { with_server, with_settings }
import ./helpers {
  Interruption, appeal, club_of, confirm, february, get, interrupt, january_4, listed, log_in,
  object, play, refusal, reject, report, sign_up, try_join, try_login, try_report, uphold, void,
}

with scenarios

// ## Players

test "players are listed by name, a page at a time, and survive a crash" {
  with_server(() => {
    for name in ["cy", "ann", "Bo"] { _ = sign_up(name) }
    expect try_join("ANN").status() == 409

    kill()
    start([])
    first = get("/players?limit=2")
    expect first.text_at("items.0.name") == "ann" and first.text_at("items.1.name") == "Bo"
    rest = get("/players?from={first.text_at("next")}")
    expect rest.text_at("items.0.name") == "cy" and rest.json_at("next") == "null"
  })
}

test "someone who has logged out can't write" {
  with_server(() => {
    (ann, bo, referee) = (sign_up("ann"), sign_up("bo"), log_in("ref"))
    id = report(ann, "ann", "bo", february(1))
    for client in [bo, referee] { expect client.post("/logout", "").status() == 204 }
    expect try_report(bo, "bo", "ann", february(2)).status() == 401
    expect confirm(bo, id).status() == 401 and reject(bo, id).status() == 401
    expect void(referee, id).status() == 401 and appeal(bo, id).status() == 401
    expect object(bo, id).status() == 401 and uphold(referee, id).status() == 401
  })
}

// ## Adding and retiring a referee

test "a new REFEREE_PASSWORD is ignored for a referee who already exists" {
  with_server(() => {
    start(["REFEREE_NAME=ref", "REFEREE_PASSWORD=another password"])
    expect try_login("ref").status() == 200
    login = `{"name":"ref","password":"another password"}`
    expect refusal(anonymous().post("/login", login)) == "401 bad_password"
  })
}

test "a retired referee stays out, and their voids stand" {
  with_server(() => {
    (ann, _, referee) = (sign_up("ann"), sign_up("bo"), log_in("ref"))
    (first, second) = (report(ann, "ann", "bo", february(1)), report(ann, "ann", "bo", february(2)))
    expect void(referee, first).status() == 200

    start(["RETIRE_REFEREE=REF", "REFEREE_NAME=ref2"])
    expect void(referee, second).status() == 401 and uphold(referee, second).status() == 401
    expect refusal(try_login("ref")) == "403 shut_out"
    expect void(log_in("ref2"), second).status() == 200
    expect listed("/matches", "voided.by") == ["ref2", "ref"]

    start(["RETIRE_REFEREE=", "REFEREE_NAME=ref"])
    expect refusal(try_login("ref")) == "403 shut_out"
    expect refusal(try_join("ref")) == "409 taken"

    start(["RETIRE_REFEREE=ann"])
    expect try_report(ann, "ann", "bo", february(3)).status() == 201
  })
}

// Each name, and the same in another case. Ann is a player.
const spellings: List<(Text, Text)> = [
  ("ref", "REF"),
  ("Kim@college.example", "kim@COLLEGE.example"),
  ("Zoé", "ZOÉ"),
  ("ann", "Ann"),
  ("Strauß", "STRAUSS"),
  ("FIN", "ﬁn"),
]

type Person = Int where 0 <= it < spellings.size

data Restart { after: Interruption, added: Person?, retired: Person? }

type Restarts = List<Restart> where it.size <= 6

// What each kind of person gets for logging in, and for voiding a match that doesn't exist.
table Standing | login: Int | void: Int {
  nobody       | 401        | 401
  player       | 200        | 403
  referee      | 200        | 404
  retired      | 403        | 401
}

test "whatever a start names, just the retired referees are shut out" (restarts: Restarts) {
  with_server(() => {
    var standings: List<Standing> = [:referee, :nobody, :nobody, :player, :nobody, :nobody]
    var clients: List<TestClient> = [
      log_in("ref"),
      anonymous(),
      anonymous(),
      sign_up("ann"),
      anonymous(),
      anonymous(),
    ]
    for restart in restarts {
      interrupt(restart.after)
      since = checkpoint()
      start([
        "REFEREE_NAME={restart.added.map(person => spellings[person].0) else ""}",
        "RETIRE_REFEREE={restart.retired.map(person => spellings[person].1) else ""}",
      ])

      if restart.added is some(person) and standings[person] is :nobody {
        standings[person] = :referee
      }

      if restart.retired is some(person) and standings[person] is :referee {
        standings[person] = :retired
      }

      for person, standing in standings {
        name = spellings[person].0
        login = try_login(name)
        expect login.status() == standing.login
        if login.status() == 200 and clients[person] == anonymous() {
          clients[person] = as_user(name).with_login(login)
        }

        expect void(clients[person], "0").status() == standing.void
        if standing is not :nobody { expect refusal(try_join(name)) == "409 taken" }
      }

      is_mistake = restart.retired is some(person) and standings[person] is :nobody | :player
      expect since.was_logged("RETIRE_REFEREE") == is_mistake
    }
  })
}

test "whatever fails, a server that's told to retire a referee never serves them" {
  with_server(() => {
    (ann, _, referee) = (sign_up("ann"), sign_up("bo"), log_in("ref"))
    id = report(ann, "ann", "bo", february(1))
    simulate(() => {
      start(["RETIRE_REFEREE=ref"])
      _ = void(referee, id)
    })

    power_loss()
    start(["RETIRE_REFEREE="])
    expect void(referee, id).status() == 401 and listed("/matches", "status") == ["pending"]
  })
}

// ## Names

test "a name with ß or a ligature is the same in capitals" {
  first_referee = ["REFEREE_NAME=Strauß", "REFEREE_PASSWORD=a long password"]
  with_settings(first_referee, () => {
    expect try_login("STRAUSS").status() == 200 and try_login("STRAUSS").text_at("name") == "Strauß"
    expect refusal(try_join("strauss")) == "409 taken"
    (club, referee) = (club_of("Weiß ﬁn"), log_in("Strauß"))
    expect try_login("WEISS").text_at("name") == "Weiß" and try_login("FIN").text_at("name") == "ﬁn"
    id = play(club, "Weiß", "ﬁn", january_4("18:30:00"))

    since = checkpoint()
    start(["RETIRE_REFEREE=STRAUSS", "REFEREE_NAME=WEISS", "REFEREE_PASSWORD=another password"])
    expect since.was_logged("WARNING") and not since.was_logged("RETIRE_REFEREE")
    login = `{"name":"WEISS","password":"another password"}`
    expect anonymous().post("/login", login).status() == 401
    expect void(referee, id).status() == 401 and get("/players/WEISS").int_at("rating") == 1516
    for name in ["Strauß", "STRAUSS"] {
      expect refusal(try_login(name)) == "403 shut_out" and refusal(try_join(name)) == "409 taken"
    }
  })
}

// Pairs of spellings: every letter that has several capitals, and some that differ in other ways.
fn awkward_spellings() -> List<(Text, Text)> {
  var pairs: List<(Text, Text)> = [("ẞ", "ss"), ("ς", "Σ"), ("İ", "i\u{307}"), ("é", "E\u{301}")]
  for code in 0..0x10000 {
    letter = "{Char.of(u32(code)) else continue}"
    if unicode.upper(letter).char_count() > 1 { pairs.push((letter, unicode.upper(letter))) }
  }

  pairs
}

test "spellings that find the same player are one name everywhere" {
  set_time_limit(120s)
  is_swapped = each(false, true)
  with_server(() => {
    for number, pair in awkward_spellings() {
      (saved, typed) = if is_swapped { (pair.1, pair.0) } else { pair }
      (player, as_player) = ("p{number}{saved}", "P{number}{typed}")
      (referee, as_referee) = ("r{number}{saved}", "R{number}{typed}")
      name = try_join(player).text_at("name")
      for spelling in [as_player, "\u{a0}{as_player} "] {
        expect get("/players/{spelling.percent_encode()}").text_at("name") == name
        expect try_login(spelling).text_at("name") == name
      }

      start(["REFEREE_NAME={referee}", "RETIRE_REFEREE={as_player}"])
      id = try_login(referee).text_at("id")
      expect try_login(as_referee).text_at("id") == id
      for spelling in [as_player, as_referee] { expect refusal(try_join(spelling)) == "409 taken" }

      since = checkpoint()
      start(["REFEREE_NAME={as_player}", "RETIRE_REFEREE={as_referee}"])
      expect since.was_logged("WARNING") and not since.was_logged("RETIRE_REFEREE")
      expect try_login(as_player).text_at("name") == name

      start(["REFEREE_NAME={as_referee}", "RETIRE_REFEREE="])
      for spelling in [referee, as_referee] {
        expect refusal(try_login(spelling)) == "403 shut_out"
        expect refusal(try_join(spelling)) == "409 taken"
      }
    }
  })
}
