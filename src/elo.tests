fn formula(average_lead: F64) -> F64 { (32.0 / (1.0 + F64(10).pow(average_lead / 400.0))).round() }

test "the table agrees with Elo's formula" {
  for lead in -4000..=4000 {
    expect F64(points_for(lead, is_doubles: false)) == formula(F64(lead))
    expect F64(points_for(lead, is_doubles: true)) == formula(F64(lead) / 2.0)
  }
}

fn singles_points(winner: Int, loser: Int) -> Int {
  lineup = Lineup { winners: ["ann"], losers: ["bo"] }
  rate(lineup, player => if player == "ann" { winner } else { loser }).points
}

test "an upset moves more points than an expected win" {
  expect singles_points(1500, 1500) == 16
  expect singles_points(1700, 1300) == 3
  expect singles_points(1300, 1700) == 29
  expect singles_points(2219, 1500) == 1
  expect singles_points(2220, 1500) == 0
}

test "doubles go by each side's average, and partners move together" {
  ratings = Map.of_pairs([("ann", 1200), ("bo", 1600), ("cy", 1450), ("di", 1550)])
  rated = rate(Lineup { winners: ["ann", "bo"], losers: ["cy", "di"] }, player => ratings[player])
  expect ["ann", "bo", "cy", "di"].map(player => rated.after(player)) == [1220, 1620, 1430, 1530]
  expect rated.gain("ed") == 0
}

test "sides are one against one or two against two, with nobody twice" {
  expect are_sides(["a"], ["b"]) and are_sides(["a", "b"], ["c", "d"])
  expect not are_sides([], []) and not are_sides(["a"], ["b", "c"])
  expect not are_sides(["a", "b", "c"], ["d", "e", "f"])
  expect not are_sides(["a"], ["a"]) and not are_sides(["a", "a"], ["c", "d"])
  expect not are_sides(["a", "b"], ["c", "b"])
}
