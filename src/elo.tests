fn formula(average_lead: F64) -> F64 { (32.0 / (1.0 + F64(10).pow(average_lead / 400.0))).round() }

test "the table agrees with Elo's formula" {
  for lead in -4000..=4000 {
    expect F64(points_for(lead, is_doubles: false)) == formula(F64(lead))
    expect F64(points_for(lead, is_doubles: true)) == formula(F64(lead) / 2.0)
  }
}

test "an upset moves more points than an expected win" {
  lineup = Lineup { winners: ["ann"], losers: ["bo"] }
  expect rate(lineup, [1500], [1500]).points == 16
  expect rate(lineup, [1700], [1300]).points == 3
  expect rate(lineup, [1300], [1700]).points == 29
  expect rate(lineup, [2219], [1500]).points == 1
  expect rate(lineup, [2220], [1500]).points == 0
}

test "doubles go by each side's average, and partners move together" {
  rated = rate(Lineup { winners: ["ann", "bo"], losers: ["cy", "di"] }, [1200, 1600], [1450, 1550])
  expect ["ann", "bo", "cy", "di"].map(player => rated.after(player)) == [1220, 1620, 1430, 1530]
  expect rated.gain("ed") == 0
}

test "sides are one against one or two against two, with nobody twice" {
  expect are_sides(["a"], ["b"]) and are_sides(["a", "b"], ["c", "d"])
  expect not are_sides([], []) and not are_sides(["a"], ["b", "c"])
  expect not are_sides(["a", "b", "c"], ["d", "e", "f"])
  expect not are_sides(["a"], ["a"]) and not are_sides(["a", "a"], ["c", "d"])
  expect not are_sides(["a", "b"], ["c", "b"])
}
