// Appealing a match, replying to the appeal, and upholding it.
import tasks
import server/scenarios { anonymous, day, move_clock, run_command, send_sigterm, start, wait }
import ../main { with_server }
import ./helpers {
  appeal, club_of, confirm, february, get, listed, log_in, numbers, object, play, progress, ratings,
  refusal, reject, report, sign_up, time_at, time_to_reply, uphold, void, waiting,
}

with scenarios

// ## Appealing

test "the reporter appeals a rejected match, and the rejection moves to the appeal" {
  with_server(() => {
    (ann, bo) = (sign_up("ann"), sign_up("bo"))
    id = report(ann, "ann", "bo", february(1))
    rejected = reject(bo, id)
    expect refusal(appeal(bo, id)) == "403 not_the_reporter"

    appealed = appeal(ann, id)
    expect progress(appealed) == "appealed" and waiting(appealed) == "bo"
    expect appealed.text_at("appeal.by") == "ann"
    expect appealed.text_at("appeal.reason") == "we did play"
    expect appealed.json_at("appeal.rejected") == rejected.json_at("answered")
    expect not appealed.contains(`"answered"`) and time_to_reply(appealed) == 72h
    expect listed("/matches?status=appealed", "id") == [id]
    expect listed("/matches?status=appealed&waiting_for=bo", "id") == [id]
    expect refusal(reject(bo, id)) == "409 already_appealed"

    wait(day * 4)
    start([])
    expect get("/matches/{id}").body == appealed.body and ratings() == [1500, 1500]
  })
}

test "a match can't be appealed once it's withdrawn, confirmed or voided" {
  with_server(() => {
    (ann, bo) = (sign_up("ann"), sign_up("bo"))
    ids = [1, 2, 3].map(date => report(ann, "ann", "bo", february(date)))
    for reply in [reject(ann, ids[0]), confirm(bo, ids[1]), void(log_in("ref"), ids[2])] {
      id = reply.text_at("id")
      expect refusal(appeal(ann, id)) == "409 already_{reply.text_at("status")}"
      expect refusal(appeal(bo, id)) == "403 not_the_reporter"
    }

    expect appeal(ann, "0").status() == 404
  })
}

test "APPEAL_HOURS is a whole number from 0 to 720, and only applies to later appeals" {
  with_server(() => {
    (ann, _) = (sign_up("ann"), sign_up("bo"))
    ids = [1, 2, 3].map(date => report(ann, "ann", "bo", february(date)))
    expect not appeal(ann, ids[0]).contains(`"rejected"`)
    send_sigterm()
    for hours in ["721", "-1", "1.5", "soon"] {
      refused = run_command("APPEAL_HOURS={hours}")
      expect refused.exit_code == 2 and refused.stderr.contains("APPEAL_HOURS")
    }

    for (hours, id) in [(720, ids[1]), (0, ids[2])] {
      start(["APPEAL_HOURS={hours}"])
      expect appeal(ann, id).status() == 200
    }

    expect ids.map(id => time_to_reply(get("/matches/{id}"))) == [72h, 720h, 0s]
  })
}

// ## Replying to an appeal

test "only the reporter appeals, and only the other players object, once each" {
  with_server(() => {
    (ann, bo, cy) = (sign_up("ann"), sign_up("bo"), sign_up("cy"))
    id = report(ann, "ann", "bo", february(1))
    expect refusal(object(bo, id)) == "409 not_appealed"
    expect refusal(object(ann, id)) == "403 not_an_opponent"
    expect refusal(appeal(cy, id)) == "403 not_your_match"
    expect ann.post("/matches/{id}/appeal", `{"reason":" "}`).status() == 400
    expect progress(get("/matches/{id}")) == "pending"

    expect appeal(ann, id).json_at("appeal.objections") == "[]"
    expect refusal(appeal(ann, id)) == "409 already_appealed"
    expect refusal(object(ann, id)) == "403 not_an_opponent"
    for outsider in [cy, log_in("ref")] {
      expect refusal(object(outsider, id)) == "403 not_your_match"
    }

    expect bo.post("/matches/{id}/object", `{"reason":" "}`).status() == 400
    wait(day * 4)
    objected = object(bo, id)
    expect progress(objected) == "appealed" and objected.int_at("appeal.objections.size") == 1
    expect objected.text_at("appeal.objections.0.by") == "bo"
    expect objected.text_at("appeal.objections.0.reason") == "we never played"
    expect time_at(objected, "appeal.objections.0.at") > time_at(objected, "appeal.reply_by")
    expect refusal(object(bo, id)) == "409 already_answered"

    expect reject(ann, id).json_at("appeal") == objected.json_at("appeal")
    expect refusal(object(bo, id)) == "409 not_appealed"
  })
}

// Each step is earlier than the last if the clock is set back, and that mustn't matter.
test "an appealed match counts once everyone who disputed it has confirmed it" {
  step_back = each(0s, 30s, 1h)
  with_server(() => {
    [ann, bo, cy, di] = ["ann", "bo", "cy", "di"].map(name => sign_up(name)) else never
    id = report(ann, "ann bo", "cy di", february(1))
    expect confirm(cy, id).status() == 200
    move_clock(-step_back)
    expect reject(cy, id).status() == 200 and waiting(appeal(ann, id)) == "cy di"
    early = confirm(di, id)
    expect progress(early) == "appealed cy di" and waiting(early) == "cy"
    expect refusal(confirm(di, id)) == "409 already_answered"
    for winner in [ann, bo] { expect refusal(confirm(winner, id)) == "403 not_an_opponent" }
    expect waiting(object(bo, id)) == "bo cy"
    move_clock(-step_back)
    expect waiting(confirm(cy, id)) == "bo" and ratings() == [1500, 1500, 1500, 1500]

    confirmed = confirm(bo, id)
    expect progress(confirmed) == "confirmed cy di cy bo" and waiting(confirmed) is none
    expect confirmed.text_at("answered.by") == "bo"
    expect confirmed.text_at("appeal.rejected.by") == "cy"
    expect listed("/matches/{id}/revisions", "cause") == ["confirmed"]
    expect ratings() == [1516, 1516, 1484, 1484]
    expect refusal(uphold(log_in("ref"), id)) == "409 not_appealed"
  })
}

test "an objection takes back a confirmation, even if the clock was set back" {
  step_back = each(0s, 30s, 1h)
  with_server(() => {
    [ann, _, cy, di] = ["ann", "bo", "cy", "di"].map(name => sign_up(name)) else never
    id = report(ann, "ann bo", "cy di", february(1))
    expect appeal(ann, id).status() == 200 and waiting(confirm(cy, id)) == "di"
    move_clock(-step_back)
    expect waiting(object(cy, id)) == "cy di" and waiting(confirm(di, id)) == "cy"
    move_clock(-step_back)
    start([])
    expect progress(confirm(cy, id)) == "confirmed cy di cy"
  })
}

// ## Upholding

test "a referee upholds an appeal once the loser has objected, and can still void it" {
  with_server(() => {
    (ann, bo, referee) = (sign_up("ann"), sign_up("bo"), log_in("ref"))
    id = report(ann, "ann", "bo", february(1))
    expect refusal(uphold(referee, id)) == "409 not_appealed"
    expect reject(bo, id).status() == 200 and appeal(ann, id).status() == 200
    expect refusal(uphold(referee, id)) == "409 too_soon"
    objected = object(bo, id)

    start([])
    expect uphold(ann, id).status() == 403 and uphold(anonymous(), id).status() == 401
    expect referee.post("/matches/{id}/uphold", `{"reason":" "}`).status() == 400
    upheld = uphold(referee, id)
    expect progress(upheld) == "confirmed" and upheld.int_at("points") == 16
    expect upheld.text_at("upheld.by") == "ref" and upheld.text_at("upheld.reason") == "I saw it"
    expect not upheld.contains(`"answered"`) and waiting(upheld) is none
    expect listed("/matches/{id}/revisions", "cause") == ["upheld"] and ratings() == [1516, 1484]
    expect listed("/matches?status=confirmed", "id") == [id]
    expect refusal(uphold(referee, id)) == "409 not_appealed"
    for reply in [confirm(bo, id), reject(ann, id), appeal(ann, id)] {
      expect refusal(reply) == "409 already_confirmed"
    }

    voided = void(referee, id)
    expect progress(voided) == "voided" and ratings() == [1500, 1500]
    expect voided.json_at("appeal") == objected.json_at("appeal")
    expect voided.json_at("upheld") == upheld.json_at("upheld")
    expect refusal(uphold(referee, id)) == "409 not_appealed"
  })
}

test "an upheld match is slotted into history, and traced like any other" {
  with_server(() => {
    start(["APPEAL_HOURS=0"])
    club = club_of("ann bo cy")
    ignored = report(club["ann"], "ann", "bo", "2027-01-04T12:00:00Z")
    later = play(club, "bo", "cy", "2027-01-05T12:00:00Z")
    expect progress(appeal(club["ann"], ignored)) == "appealed" and ratings()[0] == 1500
    expect uphold(log_in("ref"), ignored).status() == 200 and ratings() == [1516, 1501, 1483]

    path = "/players/cy/revisions?limit=1"
    expect listed(path, "cause") == ["upheld"] and numbers(path, "chain.size") == [1]
    expect listed(path, "chain.0.match_id chain.0.carried_by") == ["{later} bo"]
    expect listed(path, "chain.0.points_before chain.0.points_after") == ["16 17"]
  })
}

test "before reply_by, everyone whom the match is waiting for has to have objected" {
  with_server(() => {
    [ann, bo, cy, di] = ["ann", "bo", "cy", "di"].map(name => sign_up(name)) else never
    referee = log_in("ref")
    id = report(cy, "ann bo", "cy di", february(1))
    expect waiting(get("/matches/{id}")) == "ann bo di" and waiting(confirm(ann, id)) == "di"
    expect appeal(cy, id).status() == 200

    start(["APPEAL_HOURS=0"])
    expect refusal(uphold(referee, id)) == "409 too_soon"
    expect waiting(object(ann, id)) == "ann bo di" and object(di, id).status() == 200
    expect refusal(uphold(referee, id)) == "409 too_soon"
    expect waiting(confirm(bo, id)) == "ann di"
    expect uphold(referee, id).status() == 200 and ratings() == [1516, 1516, 1484, 1484]
  })
}

test "an ignored appeal can be upheld once reply_by has come, but doesn't count by itself" {
  with_server(() => {
    (ann, _, referee) = (sign_up("ann"), sign_up("bo"), log_in("ref"))
    id = report(ann, "ann", "bo", february(1))
    wait(day * 4)
    expect appeal(ann, id).status() == 200
    wait(72h - 1m)
    expect refusal(uphold(referee, id)) == "409 too_soon"
    wait(1m)
    expect progress(get("/matches/{id}")) == "appealed" and ratings() == [1500, 1500]
    upheld = uphold(referee, id)
    expect time_at(upheld, "upheld.at") >= time_at(upheld, "appeal.reply_by")
    expect ratings() == [1516, 1484]
  })
}

test "when an appeal is upheld, confirmed and withdrawn at once, only one of those happens" {
  with_server(() => {
    (ann, bo, referee) = (sign_up("ann"), sign_up("bo"), log_in("ref"))
    id = report(ann, "ann", "bo", february(1))
    expect appeal(ann, id).status() == 200 and object(bo, id).status() == 200
    statuses = simulate(only: [], () => tasks.map_index(3, i => match i {
      0 => uphold(referee, id).status()
      1 => confirm(bo, id).status()
      else => reject(ann, id).status()
    }))

    expect statuses.sorted() == [200, 409, 409]
    causes = listed("/matches/{id}/revisions", "cause").join(" ")
    expect causes == ["upheld", "confirmed", ""][statuses.find(200) else never]
    expect ratings()[0] == if statuses[2] == 200 { 1500 } else { 1516 }
  })
}
