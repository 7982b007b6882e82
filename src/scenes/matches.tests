// Reporting, confirming, rejecting and voiding a match, and reading it back.
import tasks
import server/scenarios { Reply, TestClient, anonymous, kill, start }
import ../main { with_server }
import ./helpers {
  appeal, club_of, confirm, february, get, interrupt, january_4, listed, log_in, numbers, progress,
  ratings, refusal, reject, report, report_body, revision_count, sign_up, try_report, void, waiting,
}

with scenarios

// ## Reporting

test "a report that can't be right is refused" {
  with_server(() => {
    (ann, _, cy) = (sign_up("ann"), sign_up("bo"), sign_up("cy"))
    fair = report_body("ann", "bo", february(1))
    expect cy.post("/matches", fair).status() == 403
    expect anonymous().post("/matches", fair).status() == 401
    for losers in ["", "ANN", "zed", "bo cy", "z".repeat(60_000)] {
      expect try_report(ann, "ann", losers, february(1)).status() == 400
    }

    for games in ["[]", "[[7,11]]", "[[11,7],[7,11]]", "[[11,7],[9,9]]", "[[11,-1]]", "[[11]]"] {
      expect ann.post("/matches", fair.replace("[[11,7]]", games)).status() == 400
    }

    expect try_report(ann, "ann", "bo", "2027-03-01T10:00:00Z").status() == 400
    for date in ["0000-01-01T00:00:00+23:59", "0000-01-01T00:00:00Z", "0001-01-01T00:00:00+23:59"] {
      expect try_report(ann, "ann", "bo", date).status() == 400
    }

    expect listed("/matches", "id").is_empty()
  })
}

test "a report that's sent again with its key is entered once, even after a crash" {
  with_server(() => {
    ann = club_of("ann bo cy di")["ann"]
    (with_key, played_at) =
      (ann.with_header("idempotency-key", "first-report"), january_4("18:30:00"))
    first = try_report(with_key, "ann", "bo", played_at)
    expect first.status() == 201

    interrupt(:crash)
    again = try_report(with_key, "ann", "bo", played_at)
    expect again.status() == 201 and again.text_at("id") == first.text_at("id")
    expect listed("/matches", "id") == [first.text_at("id")]
    expect refusal(try_report(ann, "ann", "bo", played_at)) == "409 already_reported"
  })
}

test "a referee can't play, report or confirm" {
  with_server(() => {
    (ann, _, referee) = (sign_up("ann"), sign_up("bo"), log_in("ref"))
    expect try_report(referee, "ref", "ann", february(1)).status() == 400
    expect try_report(referee, "bo", "ann", february(1)).status() == 403
    expect confirm(referee, report(ann, "ann", "bo", february(1))).status() == 403
  })
}

// ## Confirming and rejecting

test "a winner's report counts once both losers confirm it" {
  with_server(() => {
    [ann, bo, cy, di, ed] = ["ann", "bo", "cy", "di", "ed"].map(name => sign_up(name)) else never
    id = report(ann, "ann bo", "cy di", february(1))
    expect get("/matches/{id}").json_at("confirmations") == "[]"

    early = confirm(cy, id)
    expect progress(early) == "pending cy" and revision_count(id) == 0
    expect not early.contains(`"answered"`) and not early.contains(`"points"`)
    expect refusal(confirm(cy, id)) == "409 already_answered"
    for winner in [ann, bo] { expect refusal(confirm(winner, id)) == "403 not_an_opponent" }
    expect refusal(confirm(ed, id)) == "403 not_your_match"
    expect ratings() == [1500, 1500, 1500, 1500, 1500]
    expect listed("/matches?player=di&status=pending", "id") == [id]

    start([])
    confirmed = confirm(di, id)
    expect progress(confirmed) == "confirmed cy di" and revision_count(id) == 1
    expect confirmed.int_at("points") == 16 and confirmed.text_at("answered.by") == "di"
    expect confirmed.json_at("confirmations.0") == early.json_at("confirmations.0")
    expect confirmed.json_at("confirmations.1") == confirmed.json_at("answered")
    expect refusal(confirm(cy, id)) == "409 already_confirmed" and reject(cy, id).status() == 409
    expect ratings() == [1516, 1516, 1484, 1484, 1500]
    expect listed("/matches?player=di&status=pending", "id").is_empty()
    expect listed("/matches?status=confirmed", "id") == [id]
  })
}

test "a loser's report counts once their partner and a winner confirm it, in any order" {
  with_server(() => {
    [ann, bo, cy, di] = ["ann", "bo", "cy", "di"].map(name => sign_up(name)) else never
    later = report(cy, "ann bo", "cy di", february(1))
    expect refusal(confirm(cy, later)) == "403 not_an_opponent"
    expect progress(confirm(ann, later)) == "pending ann"
    expect progress(confirm(bo, later)) == "pending ann bo"
    expect progress(confirm(di, later)) == "confirmed ann bo di"

    earlier = report(cy, "ann bo", "cy di", "2027-02-01T11:00:00Z")
    expect progress(confirm(di, earlier)) == "pending di"
    expect progress(confirm(bo, earlier)) == "confirmed di bo"
    expect refusal(confirm(ann, earlier)) == "409 already_confirmed"
    expect numbers("/matches", "points") == [16, 15] and ratings() == [1531, 1531, 1469, 1469]
  })
}

test "two accounts can't make a player lose a doubles match" {
  with_server(() => {
    [x, y, ann, _] = ["x", "y", "ann", "bo"].map(name => sign_up(name)) else never
    id = report(x, "x bo", "y ann", february(1))
    expect confirm(y, id).status() == 200
    expect get("/players/ann").int_at("rating") == 1500
    expect reject(ann, id).status() == 200
  })
}

test "a match that some have confirmed can still be rejected or voided" {
  with_server(() => {
    [x, y, ann, _] = ["x", "y", "ann", "bo"].map(name => sign_up(name)) else never
    for (name, player) in [("ann", ann), ("y", y)] {
      id = report(x, "x bo", "y ann", february(1))
      expect progress(confirm(y, id)) == "pending y"
      rejected = reject(player, id)
      expect progress(rejected) == "rejected y" and rejected.text_at("answered.by") == name
    }

    id = report(x, "x bo", "y ann", february(1))
    expect progress(confirm(y, id)) == "pending y"
    expect progress(void(log_in("ref"), id)) == "voided y"
    for loser in [ann, y] { expect refusal(confirm(loser, id)) == "409 already_voided" }
    expect ratings() == [1500, 1500, 1500, 1500]
    expect listed("/matches", "id").map(match_id => revision_count(match_id)) == [0, 0, 0]
  })
}

test "a rejected match never counts, and can be reported afresh" {
  with_server(() => {
    (ann, bo, cy) = (sign_up("ann"), sign_up("bo"), sign_up("cy"))
    for player in [ann, bo] {
      id = report(ann, "ann", "bo", february(1))
      expect reject(cy, id).status() == 403
      expect reject(player, id).text_at("status") == "rejected"
      expect confirm(bo, id).contains("already_rejected")
    }

    expect ratings() == [1500, 1500, 1500]
  })
}

test "when players confirm at once, each confirmation is kept once" {
  with_server(() => {
    [ann, _, cy, di] = ["ann", "bo", "cy", "di"].map(name => sign_up(name)) else never
    id = report(ann, "ann bo", "cy di", february(1))
    losers = [cy, cy, di]
    statuses = simulate(only: [], () => tasks.map_index(3, i => confirm(losers[i], id).status()))

    expect statuses[..2].sorted() == [200, 409] and statuses[2] == 200
    expect progress(get("/matches/{id}")) is "confirmed cy di" | "confirmed di cy"
    expect ratings() == [1516, 1516, 1484, 1484] and revision_count(id) == 1
  })
}

test "when several answers at once could each settle a match, only one counts" {
  with_server(() => {
    [ann, bo, cy, di] = ["ann", "bo", "cy", "di"].map(name => sign_up(name)) else never
    id = report(cy, "ann bo", "cy di", february(1))
    expect progress(confirm(di, id)) == "pending di"
    statuses = simulate(only: [], () => tasks.map_index(3, i => match i {
      0 => confirm(ann, id).status()
      1 => confirm(bo, id).status()
      else => reject(di, id).status()
    }))

    expect statuses.sorted() == [200, 409, 409]
    expect ratings()[0] == if statuses[2] == 200 { 1500 } else { 1516 }
  })
}

fn confirm_with_key(by: TestClient, id: Str) -> Reply {
  confirm(by.with_header("idempotency-key", id), id)
}

// This runs many times, with crashes, power losses, a failing disk and the requests in any order.
test "whatever fails, each confirmed match counts once, in the order played" {
  with_server(() => {
    (ann, bo) = (sign_up("ann"), sign_up("bo"))
    ids = [
      report(ann, "ann", "bo", february(2)),
      report(ann, "bo", "ann", february(3)),
      report(ann, "ann", "bo", february(1)),
    ]
    replies = simulate(() => tasks.map_index(3, i => confirm_with_key(bo, ids[i])))
    for i, reply in replies {
      if reply.end is :status(200) { expect listed("/matches?status=confirmed", "id").has(ids[i]) }
    }

    for id in ids { expect confirm_with_key(bo, id).status() == 200 }
    expect ratings() == [1512, 1488]  // 16, then 15, and then 19 back
  })
}

test "a confirmation or a rejection with anything in its body is refused" {
  with_server(() => {
    (ann, bo) = (sign_up("ann"), sign_up("bo"))
    id = report(ann, "ann", "bo", january_4("18:30:00"))
    (to_confirm, to_reject) = ("/matches/{id}/confirm", "/matches/{id}/reject")
    expect refusal(bo.post(to_confirm, `{"winners": ["bo"], "losers": ["ann"]}`))
      == "400 unknown_name"
    for body in ["junk", "[]"] {
      expect refusal(bo.post(to_confirm, body)) == "400 bad_request"
    }

    expect refusal(bo.post(to_reject, `{"reason": "never played"}`)) == "400 unknown_name"
    expect anonymous().post(to_reject, `{"reason": "never played"}`).status() == 401
    expect progress(get("/matches/{id}")) == "pending" and ratings() == [1500, 1500]
    expect bo.post(to_confirm, "\{\}").status() == 200 and ratings() == [1516, 1484]

    [first, second] =
      ["19:00:00", "20:00:00"].map(time => report(ann, "ann", "bo", january_4(time))) else never
    expect progress(bo.call_with_bytes("POST", "/matches/{first}/confirm", [])) == "confirmed bo"
    as_json = bo.with_header("content-type", "application/json")
    expect progress(as_json.call_with_bytes("POST", "/matches/{second}/reject", [])) == "rejected"
  })
}

// ## Voiding

test "a referee voids a match, and later ones are rated as if it was never played" {
  with_server(() => {
    (ann, bo, referee) = (sign_up("ann"), sign_up("bo"), log_in("ref"))
    (first, second) = (report(ann, "ann", "bo", february(1)), report(ann, "bo", "ann", february(2)))
    expect confirm(bo, first).int_at("points") == 16 and confirm(bo, second).int_at("points") == 17
    expect void(bo, first).status() == 403 and void(anonymous(), first).status() == 401
    expect referee.post("/matches/{first}/void", `{"reason":" "}`).status() == 400

    voided = void(referee, first)
    expect voided.text_at("status") == "voided" and not voided.contains("points")
    expect voided.text_at("voided.by") == "ref" and voided.text_at("voided.reason") == "a friendly"
    expect void(referee, first).status() == 409

    kill()
    start([])
    expect ratings() == [1484, 1516] and get("/matches/{second}").int_at("points") == 16
  })
}

test "a match that's confirmed and voided at once doesn't count" {
  with_server(() => {
    (ann, bo, referee) = (sign_up("ann"), sign_up("bo"), log_in("ref"))
    id = report(ann, "ann", "bo", february(1))
    replies = simulate(only: [], () => tasks.map_index(2, i => if i == 0 {
      void(referee, id)
    } else {
      confirm(bo, id)
    }))

    expect replies[0].status() == 200 and confirm(bo, id).contains("already_voided")
    expect ratings() == [1500, 1500]
  })
}

// ## Reading

test "anyone can read a reported match, and list a player's" {
  with_server(() => {
    (ann, bo, _) = (sign_up("ann"), sign_up("Bo"), sign_up("cy"))
    first = report(ann, "bo", "ANN", february(3))
    second = report(bo, "bo", "cy", february(1))

    shown = get("/matches/{first}")
    expect shown.json_at("winners") == `["Bo"]` and shown.json_at("losers") == `["ann"]`
    expect shown.json_at("games") == "[[11,7]]" and shown.text_at("reported.by") == "ann"
    expect shown.text_at("played_at") == "2027-02-03T12:00:00.000Z"
    expect listed("/matches", "id") == [second, first]
    expect listed("/matches?player=ann", "id") == [first]
    expect get("/matches?player=zed").status() == 404 and get("/matches/0").status() == 404
  })
}

test "a pending match shows who it's waiting for, in the report's order" {
  with_server(() => {
    [ann, _, cy, di] = ["ann", "Bo", "cy", "di"].map(name => sign_up(name)) else never
    id = report(cy, "bo ann", "di cy", february(1))
    expect waiting(get("/matches/{id}")) == "Bo ann di"
    expect waiting(confirm(ann, id)) == "di"
    expect waiting(confirm(di, id)) is none

    rejected = report(ann, "ann bo", "cy di", february(2))
    expect waiting(get("/matches/{rejected}")) == "cy di"
    expect waiting(reject(cy, rejected)) is none
    expect waiting(void(log_in("ref"), report(ann, "ann", "bo", february(3)))) is none
  })
}

test "the matches that are waiting for a player can be listed, with the other filters" {
  with_server(() => {
    (ann, bo, cy) = (sign_up("ann"), sign_up("bo"), sign_up("cy"))
    (first, second) = (report(ann, "ann", "bo", february(1)), report(cy, "bo", "cy", february(2)))
    _ = report(bo, "bo", "cy", february(3))
    expect listed("/matches?waiting_for=BO", "id") == [second, first]
    expect listed("/matches?waiting_for=ann", "id").is_empty()
    expect listed("/matches?waiting_for=bo&player=ann&status=pending", "id") == [first]
    expect listed("/matches?waiting_for=bo&status=confirmed", "id").is_empty()
    for query in ["waiting_for=nobody", "waiting_for=ref", "waiting_for=bo&player=nobody"] {
      expect get("/matches?{query}").status() == 404
    }

    next = get("/matches?waiting_for=bo&limit=1").text_at("next")
    expect listed("/matches?waiting_for=bo&from={next}", "id") == [first]

    expect confirm(bo, second).status() == 200
    start([])
    expect listed("/matches?waiting_for=bo", "id") == [first]
  })
}

// Lists the matches' ids in pages of one, following `next`.
fn ids_one_at_a_time(query: Str) -> List<Text> {
  var ids = List<Text>(), cursor = ""
  loop {
    page = get("/matches?limit=1&from={cursor}&{query}")
    expect page.int_at("items.size") == 1
    ids.push(page.text_at("items.0.id"))
    if page.json_at("next") == "null" { return ids }
    cursor = page.text_at("next")
  }
}

test "each mix of filters lists its matches, whole or a page at a time" {
  with_server(() => {
    [ann, bo, cy, _] = ["ann", "bo", "cy", "di"].map(name => sign_up(name)) else never
    a = confirm(bo, report(ann, "ann", "bo", january_4("10:00:00"))).text_at("id")
    b = report(ann, "ann", "bo", january_4("11:00:00"))
    c = appeal(cy, report(cy, "cy", "bo", january_4("12:00:00"))).text_at("id")
    d = reject(cy, report(ann, "ann", "cy", january_4("13:00:00"))).text_at("id")
    e = appeal(ann, report(ann, "ann", "bo", january_4("14:00:00"))).text_at("id")
    f = void(log_in("ref"), report(bo, "bo", "cy", january_4("15:00:00"))).text_at("id")
    lists: List<(Text, List<Text>)> = [
      ("", [f, e, d, c, b, a]),
      ("player=ann", [e, d, b, a]),
      ("status=rejected", [d]),
      ("status=voided", [f]),
      ("player=cy&status=appealed", [c]),
      ("waiting_for=bo", [e, c, b]),
      ("waiting_for=bo&player=ann", [e, b]),
      ("waiting_for=bo&status=appealed", [e, c]),
      ("waiting_for=bo&player=ann&status=appealed", [e]),
    ]

    for (query, ids) in lists {
      expect listed("/matches?{query}", "id") == ids and ids_one_at_a_time(query) == ids
    }
  })
}
