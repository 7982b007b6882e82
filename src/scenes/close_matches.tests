// The 5-minute rule: which reports are repeats, and how only one of two rival reports can count.
import tasks
import server/scenarios { TestClient, move_clock, start }
import ../main { with_server }
import ./helpers {
  appeal, confirm, february, get, january_4, listed, log_in, object, progress, ratings, refusal,
  reject, report, report_body, revision_count, sign_up, time_at, time_to_reply, try_report, uphold,
  void, waiting,
}

with scenarios

// ## Repeats

test "a match that each side reports a minute apart counts once" {
  with_server(() => {
    (cy, di) = (sign_up("cy"), sign_up("di"))
    _ = report(cy, "cy", "di", "2027-01-04T18:30:00Z")
    _ = try_report(di, "cy", "di", "2027-01-04T18:31:00Z")
    for id in listed("/matches", "id") {
      for player in [cy, di] { _ = confirm(player, id) }
    }

    expect ratings() == [1516, 1484]
  })
}

test "the same players can't have two matches less than 5 minutes apart" {
  with_server(() => {
    (cy, di, _) = (sign_up("cy"), sign_up("di"), sign_up("ann"))
    first = report(cy, "cy", "di", "2027-01-04T18:30:00Z")
    for time in ["18:31:00", "18:25:01", "18:34:59", "18:25:00.000001", "18:34:59.999999"] {
      for (winner, loser) in [("cy", "di"), ("di", "cy")] {
        repeat = try_report(di, winner, loser, "2027-01-04T{time}Z")
        expect refusal(repeat) == "409 already_reported"
      }
    }

    expect try_report(di, "di", "cy", "2027-01-04T18:25:00Z").status() == 201
    expect try_report(cy, "cy", "ann", "2027-01-04T18:31:00Z").status() == 201
    expect reject(di, first).status() == 200
    expect try_report(di, "di", "cy", "2027-01-04T18:31:00Z").status() == 201
    expect try_report(di, "di", "cy", "2027-01-04T18:36:00Z").status() == 201
  })
}

test "when both sides report the same match at once, it's entered once" {
  other_time = each("2027-02-01T17:30:00+05:30", "2027-02-01T12:01:00Z")
  with_server(() => {
    clients = [sign_up("ann"), sign_up("bo")]
    bodies = [report_body("ann", "bo", february(1)), report_body("bo", "ann", other_time)]
    statuses = simulate(
      only: [],
      () => tasks.map_index(2, i => clients[i].post("/matches", bodies[i]).status()),
    )
    expect statuses.sorted() == [201, 409]
  })
}

test "an appealed match blocks a report of the same result, and can be withdrawn or voided" {
  with_server(() => {
    (ann, bo) = (sign_up("ann"), sign_up("bo"))
    hers = report(ann, "ann", "bo", "2027-01-04T18:30:00Z")
    expect reject(bo, hers).status() == 200
    his = report(bo, "bo", "ann", "2027-01-04T18:32:00Z")
    expect reject(ann, his).status() == 200 and appeal(ann, hers).status() == 200
    expect refusal(try_report(bo, "ann", "bo", "2027-01-04T18:34:00Z")) == "409 already_reported"

    withdrawn = reject(ann, hers)
    expect progress(withdrawn) == "rejected" and withdrawn.text_at("answered.by") == "ann"
    expect withdrawn.text_at("appeal.rejected.by") == "bo" and waiting(withdrawn) is none
    expect refusal(appeal(ann, hers)) == "409 already_rejected"

    expect appeal(bo, his).status() == 200
    voided = void(log_in("ref"), his)
    expect progress(voided) == "voided" and voided.text_at("appeal.rejected.by") == "ann"
    expect ratings() == [1500, 1500] and revision_count(hers) == 0 and revision_count(his) == 0
  })
}

test "an appeal of doubles only blocks a report of the same winners, in any order" {
  with_server(() => {
    [ann, _, cy, di] = ["ann", "bo", "cy", "di"].map(name => sign_up(name)) else never
    expect appeal(cy, report(cy, "cy di", "ann bo", january_4("18:30:00"))).status() == 200
    expect refusal(try_report(di, "di cy", "bo ann", january_4("18:31:00")))
      == "409 already_reported"
    reported = try_report(ann, "ann bo", "cy di", january_4("18:31:00"))
    expect reported.status() == 201
    for loser in [cy, di] {
      expect confirm(loser, reported.text_at("id")).status() == 200
    }

    expect ratings() == [1516, 1516, 1484, 1484]
    expect refusal(try_report(ann, "ann cy", "bo di", january_4("18:33:00")))
      == "409 already_reported"
  })
}

test "an appeal doesn't block the same result from just 5 minutes away, and all of them count" {
  with_server(() => {
    [ann, bo, _, _] = ["ann", "bo", "cy", "di"].map(name => sign_up(name)) else never
    appealed = appeal(bo, report(bo, "bo", "ann", january_4("18:30:00"))).text_at("id")
    for time in ["18:25:01", "18:34:59"] {
      expect refusal(try_report(bo, "bo", "ann", january_4(time))) == "409 already_reported"
    }

    others = ["18:25:00", "18:35:00"].map(time => try_report(bo, "bo", "ann", january_4(time)))
    expect others.all(reply => reply.status() == 201)
    for id in [appealed] + others.map(reply => reply.text_at("id")) {
      expect progress(confirm(ann, id)) == "confirmed ann"
    }

    expect get("/matches/{appealed}").int_at("points") == 15
    expect ratings() == [1456, 1544, 1500, 1500]
  })
}

// ## Rival reports

// Ann reports that she beat Bo at 18:30, and he rejects it. Returns both of them, and the match.
fn rejected_win() -> (TestClient, TestClient, Text) {
  (ann, bo) = (sign_up("ann"), sign_up("bo"))
  id = report(ann, "ann", "bo", january_4("18:30:00"))
  expect reject(bo, id).status() == 200
  (ann, bo, id)
}

test "a pending report doesn't hold off an appeal, and can be appealed in its turn" {
  with_server(() => {
    (ann, bo, hers) = rejected_win()
    his = report(bo, "bo", "ann", january_4("18:32:00"))
    pending = get("/matches/{his}")
    appealed = appeal(ann, hers)
    expect progress(appealed) == "appealed" and waiting(appealed) == "bo"
    expect appealed.text_at("appeal.rejected.by") == "bo" and time_to_reply(appealed) == 72h
    expect progress(pending) == "pending" and waiting(pending) == "ann"
    expect get("/matches/{his}").body == pending.body and ratings() == [1500, 1500]
    expect refusal(try_report(ann, "ann", "bo", january_4("18:34:00"))) == "409 already_reported"

    expect reject(ann, his).status() == 200 and appeal(bo, his).status() == 200
    expect reject(bo, his).status() == 200 and refusal(appeal(bo, his)) == "409 already_rejected"
    expect confirm(bo, hers).status() == 200 and ratings() == [1516, 1484]
  })
}

test "the referee sees both sides' appeals, even for the very same moment" {
  with_server(() => {
    (ann, bo, hers) = rejected_win()
    his = report(bo, "bo", "ann", january_4("18:30:00"))
    expect appeal(bo, his).status() == 200 and appeal(ann, hers).status() == 200

    start([])
    expect listed("/matches?status=appealed", "id") == [his, hers]
    expect listed("/matches?waiting_for=ann", "id") == [his]
    expect listed("/matches?waiting_for=bo", "id") == [hers]
    referee = log_in("ref")
    expect void(referee, his).status() == 200 and refusal(uphold(referee, hers)) == "409 too_soon"
    expect object(bo, hers).status() == 200 and uphold(referee, hers).status() == 200
    expect ratings() == [1516, 1484]
  })
}

test "an appeal can be upheld while a rival report is pending" {
  with_server(() => {
    start(["APPEAL_HOURS=0"])
    (ann, bo, hers) = rejected_win()
    _ = report(bo, "bo", "ann", january_4("18:29:00"))
    expect appeal(ann, hers).status() == 200
    upheld = uphold(log_in("ref"), hers)
    expect progress(upheld) == "confirmed" and upheld.int_at("points") == 16
    expect listed("/matches/{hers}/revisions", "cause") == ["upheld"] and ratings() == [1516, 1484]
  })
}

test "a match that counts holds off an appeal, until it's voided" {
  is_upheld = each(false, true)
  with_server(() => {
    start(["APPEAL_HOURS=0"])
    ((ann, bo, hers), referee) = (rejected_win(), log_in("ref"))
    his = report(bo, "bo", "ann", january_4("18:34:59"))
    if is_upheld {
      expect appeal(bo, his).status() == 200 and uphold(referee, his).status() == 200
    } else {
      expect confirm(ann, his).status() == 200
    }

    expect refusal(appeal(bo, hers)) == "403 not_the_reporter"
    expect refusal(appeal(ann, hers)) == "409 already_reported"
    rejected = get("/matches/{hers}")
    expect progress(rejected) == "rejected" and not rejected.contains(`"appeal"`)
    expect void(referee, his).status() == 200 and appeal(ann, hers).status() == 200
    expect ratings() == [1500, 1500]
  })
}

test "a match that counts doesn't hold off an appeal from 5 minutes away" {
  with_server(() => {
    (ann, bo, hers) = rejected_win()
    for time in ["18:25:00", "18:35:00"] {
      expect confirm(ann, report(bo, "bo", "ann", january_4(time))).status() == 200
    }

    expect appeal(ann, hers).status() == 200 and progress(confirm(bo, hers)) == "confirmed bo"
  })
}

test "an appeal leaves a rival report of doubles with its confirmations" {
  with_server(() => {
    [ann, bo, cy, _] = ["ann", "bo", "cy", "di"].map(name => sign_up(name)) else never
    hers = report(ann, "ann bo", "cy di", january_4("18:30:00"))
    expect reject(cy, hers).status() == 200
    rival = report(cy, "cy di", "ann bo", january_4("18:26:00"))
    pending = confirm(bo, rival)
    expect progress(pending) == "pending bo" and waiting(pending) == "ann"
    expect waiting(appeal(ann, hers)) == "cy di" and get("/matches/{rival}").body == pending.body
    expect reject(ann, hers).status() == 200 and confirm(ann, rival).status() == 200
    expect ratings() == [1484, 1484, 1516, 1516]
  })
}

test "once one of two rivals counts, the other can't until the first is voided" {
  (time, is_hers_first) = (each("18:25:01", "18:30:00", "18:34:59"), each(true, false))
  with_server(() => {
    ((ann, bo, hers), referee) = (rejected_win(), log_in("ref"))
    his = report(bo, "bo", "ann", january_4(time))
    expect appeal(ann, hers).status() == 200 and appeal(bo, his).status() == 200
    (first, second) = if is_hers_first { (hers, his) } else { (his, hers) }
    (first_loser, second_loser) = if is_hers_first { (bo, ann) } else { (ann, bo) }
    expect confirm(first_loser, first).status() == 200
    expect refusal(uphold(referee, second)) == "409 too_soon"
    objected = object(second_loser, second)

    start([])
    expect refusal(confirm(second_loser, second)) == "409 already_reported"
    expect refusal(uphold(referee, second)) == "409 already_reported"
    expect get("/matches/{second}").body == objected.body
    expect ratings() == if is_hers_first { [1516, 1484] } else { [1484, 1516] }

    expect void(referee, first).status() == 200 and uphold(referee, second).status() == 200
    expect ratings() == if is_hers_first { [1484, 1516] } else { [1516, 1484] }
  })
}

test "a loser's appeal doesn't keep the winner's report out, and only one of them counts" {
  with_server(() => {
    (ann, bo, referee) = (sign_up("ann"), sign_up("bo"), log_in("ref"))
    his = report(bo, "bo", "ann", january_4("18:30:00"))
    appealed = appeal(bo, his)
    reported = try_report(ann, "ann", "bo", january_4("18:30:00"))
    expect reported.status() == 201
    hers = reported.text_at("id")
    expect reported.text_at("status") == "pending" and waiting(get("/matches/{hers}")) == "bo"
    expect progress(appealed) == "appealed" and get("/matches/{his}").body == appealed.body
    expect refusal(try_report(ann, "ann", "bo", january_4("18:31:00"))) == "409 already_reported"

    start([])
    for reply in [reject(bo, hers), appeal(ann, hers), object(bo, hers), object(ann, his)] {
      expect reply.status() == 200
    }

    expect uphold(referee, hers).status() == 200 and ratings() == [1516, 1484]
    expect refusal(uphold(referee, his)) == "409 already_reported"
    expect progress(get("/matches/{his}")) == "appealed" and waiting(get("/matches/{his}")) == "ann"
  })
}

// If the clock is set back, her report seems to be older than his appeal, and that mustn't matter.
test "a report close to an appeal can't count with it, even if the clock was set back" {
  step_back = each(0s, 30s, 1h)
  with_server(() => {
    (ann, bo) = (sign_up("ann"), sign_up("bo"))
    his = report(bo, "bo", "ann", january_4("18:30:00"))
    expect refusal(try_report(ann, "ann", "bo", january_4("18:34:59"))) == "409 already_reported"
    expect appeal(bo, his).status() == 200
    move_clock(-step_back)
    reported = try_report(ann, "ann", "bo", january_4("18:34:59"))
    expect reported.status() == 201
    hers = reported.text_at("id")

    start([])
    expect confirm(ann, his).status() == 200 and ratings() == [1484, 1516]
    expect refusal(confirm(bo, hers)) == "409 already_reported"
    expect void(log_in("ref"), his).status() == 200 and confirm(bo, hers).status() == 200
    expect ratings() == [1516, 1484]
  })
}

test "once a rival counts, doubles can be confirmed, appealed and objected to, but never count" {
  with_server(() => {
    [ann, bo, cy, di] = ["ann", "bo", "cy", "di"].map(name => sign_up(name)) else never
    hers = appeal(ann, report(ann, "ann bo", "cy di", january_4("18:30:00"))).text_at("id")
    rival = report(cy, "cy di", "ann bo", january_4("18:31:00"))
    for loser in [cy, di] { expect confirm(loser, hers).status() == 200 }

    early = confirm(ann, rival)
    expect progress(early) == "pending ann" and waiting(early) == "bo"
    expect refusal(confirm(bo, rival)) == "409 already_reported"

    referee = log_in("ref")
    expect appeal(cy, rival).status() == 200 and refusal(uphold(referee, rival)) == "409 too_soon"
    expect object(bo, rival).status() == 200
    expect refusal(uphold(referee, rival)) == "409 already_reported"
    expect ratings() == [1516, 1516, 1484, 1484]
  })
}

test "when two appeals and a report of the same match come at once, both appeals get through" {
  with_server(() => {
    (ann, bo) = (sign_up("ann"), sign_up("bo"))
    hers = reject(bo, report(ann, "ann", "bo", "2027-01-04T18:30:00Z")).text_at("id")
    his = reject(ann, report(bo, "bo", "ann", "2027-01-04T18:32:00Z")).text_at("id")
    statuses = simulate(only: [], () => tasks.map_index(3, i => match i {
      0 => appeal(ann, hers).status()
      1 => appeal(bo, his).status()
      else => try_report(bo, "bo", "ann", "2027-01-04T18:34:00Z").status()
    }))

    expect statuses[..2] == [200, 200]
    if statuses[2] != 409 {
      // The report only gets through if it came before the appeal that it repeats.
      reported_at = time_at(get("/matches?status=pending"), "items.0.reported.at")
      expect statuses[2] == 201
      expect reported_at <= time_at(get("/matches/{his}"), "appeal.at")
    }
  })
}

test "when two rivals are confirmed and upheld at once, only one counts" {
  with_server(() => {
    start(["APPEAL_HOURS=0"])
    ((ann, bo, hers), referee) = (rejected_win(), log_in("ref"))
    his = report(bo, "bo", "ann", january_4("18:31:00"))
    expect appeal(ann, hers).status() == 200
    statuses = simulate(only: [], () => tasks.map_index(3, i => match i {
      0 => confirm(ann, his).status()
      1 => confirm(bo, hers).status()
      else => uphold(referee, hers).status()
    }))

    expect statuses.sorted() == [200, 409, 409]
    expect ratings() == if statuses[0] == 200 { [1484, 1516] } else { [1516, 1484] }
  })
}
