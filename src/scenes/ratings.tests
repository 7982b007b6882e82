// What anyone can read about ratings: a player's history, the ranking, and why a rating changed.
import server/scenarios { day, kill, move_clock, start, wait }
import ../main { with_server }
import ./helpers {
  Interruption, club_of, confirm, february, get, interrupt, listed, log_in, numbers, play, ratings,
  reject, report, sign_up, try_report, void,
}

with scenarios

// ## Histories

test "a player's history is in the order played, and ties go by the order reported" {
  with_server(() => {
    club = club_of("ann bo cy")
    second = report(club["ann"], "bo", "ann", february(2))
    third = play(club, "ann", "cy", february(2))
    _ = confirm(club["bo"], second)
    first = play(club, "ann", "bo", "1969-07-20T20:17:00Z")

    expect listed("/players/ANN/history", "match_id") == [third, second, first]
    expect numbers("/players/ann/history", "before") == [1499, 1516, 1500]
    expect numbers("/players/ann/history", "after") == [1515, 1499, 1516]
    expect get("/players/ann").int_at("rating") == 1515
    expect get("/players/zed/history").status() == 404
  })
}

// The store's clock stands still through a step back of up to a minute, and follows a larger one.
test "ties go by the order reported, even across a restart or with the clock set back" {
  (how, step_back) = (each(Interruption.all), each(0s, 30s, day * 7))
  with_server(() => {
    (ann, bo) = (sign_up("ann"), sign_up("bo"))
    _ = sign_up("cy")
    first = report(bo, "bo", "ann", february(1))
    move_clock(-step_back)
    interrupt(how)
    second = report(log_in("cy"), "ann", "cy", february(1))
    expect confirm(ann, second).status() == 200
    move_clock(-step_back)
    interrupt(how)
    expect confirm(ann, first).status() == 200

    expect listed("/matches", "id") == [second, first]
    expect listed("/players/ann/history", "match_id") == [second, first]
    expect ratings() == [1501, 1516, 1483]  // The other order would give 1499, 1517 and 1484.
    expect listed("/players/ann/revisions", "match_id") == [first, second]
    if step_back > 1m {
      times = listed("/matches", "reported.at")
      expect times[0] < times[1]  // The server did see its clock go back.
    }
  })
}

// ## Rankings

test "a past ranking follows late results and voids, and idle players drop out" {
  with_server(() => {
    club = club_of("ed di cy bo ann")
    _ = play(club, "ann bo", "cy di", february(5))
    expect listed("/ranking", "name").is_empty()

    late = play(club, "ann bo", "di ed", february(1))
    _ = play(club, "cy", "ed", february(9))
    expect listed("/ranking", "name") == ["ann", "bo", "cy", "ed"]
    expect numbers("/ranking", "rank") == [1, 1, 3, 4]
    expect numbers("/ranking", "rating") == [1531, 1531, 1501, 1468]

    past = "/ranking?at={february(5)}"
    wait(day * 45)
    expect listed("/ranking", "name").is_empty() and listed(past, "name") == ["ann", "bo"]
    _ = void(log_in("ref"), late)
    expect listed(past, "name").is_empty()
    expect get("/ranking?at=yesterday").status() == 400
    expect listed("/ranking?at=9999-12-31T23:59:59Z", "name").is_empty()
  })
}

test "a match is in the ranking for the time that it shows, however odd that is" {
  played_at =
    each("0001-01-01T00:00:00Z", "0001-01-02T00:00:00+23:59", "2027-02-01T12:00:00.123456789Z")
  with_server(() => {
    club = club_of("ann bo cy di")
    ids = ["bo", "cy", "di"].map(loser => play(club, "ann", loser, played_at))
    shown = get("/matches/{ids[0]}").text_at("played_at")
    expect listed("/ranking?at={shown}", "name") == ["ann"]
  })
}

test "a ranking is only for a time in the years 1 to 9999" {
  with_server(() => {
    for at in ["9999-12-31T23:59:59-01:00", "0000-12-31T23:59:59Z"] {
      reply = get("/ranking?at={at}")
      expect reply.status() == 400 and reply.text_at("error") == "bad_date"
    }

    for at in ["9999-12-31T23:59:59Z", "0001-01-01T00:00:00Z"] {
      expect get("/ranking?at={at}").status() == 200
    }
  })
}

fn is_readable(time: Str) -> Bool {
  year = time.cut('-').0
  year.size == 4 and year != "0000"
}

// This has the moments on each side of both limits, and all that a time zone can do to them.
test "a time from a client is refused, or comes back in a form that clients can read" {
  with_server(() => {
    (ann, _) = (sign_up("ann"), sign_up("bo"))
    for local in [
      "0000-01-01T00:00:00", "0000-12-31T23:59:59.999999", "0001-01-01T00:00:00",
      "9999-12-31T23:59:59.999999", "9999-12-31T23:59:60", "+010000-01-01T00:00:00",
      "-000001-12-31T23:59:59",
    ] {
      for zone in ["Z", "+00:01", "-00:01", "+23:59", "-23:59"] {
        ranking = get("/ranking?at={"{local}{zone}".percent_encode()}")
        expect ranking.status() == 400 or is_readable(ranking.text_at("at"))
        entry = try_report(ann, "ann", "bo", "{local}{zone}")
        expect entry.status() == 400 or is_readable(entry.text_at("played_at"))
        if entry.status() == 201 { _ = reject(ann, entry.text_at("id")) }
      }
    }
  })
}

// ## Revisions

test "a late result is traced to a player two matches away, and so is its void" {
  with_server(() => {
    club = club_of("ann bo cy di ed")
    _ = play(club, "di", "ed", february(2))
    chain = [play(club, "bo", "cy", february(3)), play(club, "cy", "di", february(4))]
    on_time = ratings()

    // Cy loses a point more to Bo, and so takes a point more from Di.
    late = play(club, "ann", "bo", february(1))
    revisions = get("/matches/{late}/revisions")
    expect revisions.int_at("items.0.replayed") == 2
      and revisions.int_at("items.0.changed.size") == 3
    expect revisions.json_at("items.0.changed.0") == `{"name":"ann","before":1500,"after":1516}`
    expect revisions.json_at("items.0.changed.1") == `{"name":"bo","before":1516,"after":1501}`
    expect revisions.json_at("items.0.changed.2") == `{"name":"di","before":1499,"after":1498}`

    _ = void(log_in("ref"), late)
    kill()
    start([])
    expect ratings() == on_time
    expect listed("/matches/{late}/revisions", "cause") == ["voided", "confirmed"]
    expect not get("/players/ed/revisions").contains(late)

    path = "/players/di/revisions?limit=2"
    expect listed(path, "match_id") == [late, late] and numbers(path, "after") == [1499, 1498]
    expect numbers(path, "chain.size") == [2, 2]
    expect listed(path, "chain.0.match_id") == [chain[0], chain[0]]
    expect listed(path, "chain.0.carried_by") == ["bo", "bo"]
    expect listed(path, "chain.1.match_id") == [chain[1], chain[1]]
    expect listed(path, "chain.1.carried_by") == ["cy", "cy"]
    expect numbers(path, "chain.1.points_before") == [18, 17]
    expect numbers(path, "chain.1.points_after") == [17, 18]
    expect listed(path, "chain.1.winners.0 chain.1.losers.0") == ["cy di", "cy di"]
  })
}
