// Who has met whom. A busy ladder has over a million such pairs, and each reader of the ranking
// collects them, so an opponent is kept as four bytes and not as another copy of their id.

pub type Opponents {
  numbered: Set<Text> = Set(),        // A player's number is their position here.
  met: Map<Text, List<u32>> = Map(),  // the numbers of each player's opponents
}
  claim every _, numbers in @met {
    is_increasing(numbers) and every number in numbers { number < @numbered.size }
  }

spec fn is_increasing(numbers: [u32]) -> Bool {
  every j in 0..numbers.size {
    every i in 0..j { numbers[i] < numbers[j] }
  }
}

pub spec fn Opponents.has_met(self, player: Str, other: Str) -> Bool {
  opaque
  @met.get(player) is some(numbers)
    and @numbered.position(other) is some(position)
    and numbers.any(number => number == position)
}

pub fn Opponents.new() -> Opponents {
  claim every player: Text {
    every other: Text { not result.has_met(player, other) }
  }

  Opponents {}
}

// Records that each player on `side` has met each on `other_side`, but not the reverse.
pub fn Opponents.add(edit self, side: [Text], other_side: [Text]) {
  claim every player: Text {
    every other: Text {
      @has_met(player, other)
        == ((old self).has_met(player, other) or (side.has(player) and other_side.has(other)))
    }
  }

  for opponent in other_side {
    spec earlier = self
    number = @number_of(opponent)
    for seat, member in side {
      invariant every player: Text {
        every other: Text {
          @has_met(player, other)
            == (earlier.has_met(player, other) or (side[..seat].has(player) and other == opponent))
        }
      }

      @add_number(member, number)
    }
  }
}

fn Opponents.number_of(edit self, id: Str) -> u32 {
  claim @numbered.position(id) == Int(result)
  claim every player: Text {
    every other: Text { @has_met(player, other) == (old self).has_met(player, other) }
  }

  @numbered.add(id)
  u32(@numbered.position(id) else never)
}

fn Opponents.add_number(edit self, member: Str, number: u32) {
  proved require number < @numbered.size
  claim identical(@numbered, old @numbered)
  claim every player: Text {
    every other: Text {
      @has_met(player, other)
        == ((old self).has_met(player, other)
          or (player == member and @numbered.position(other) == Int(number)))
    }
  }

  add_in_order(edit @met.get_or_insert(member, []), number)
}

fn add_in_order(edit numbers: List<u32>, number: u32) {
  proved require is_increasing(numbers)
  claim is_increasing(numbers)
  claim every other: u32 {
    numbers.has(other) == ((old numbers).has(other) or other == number)
  }

  at = numbers.partition_point(other => other < number)
  if numbers.get(at) != number { numbers.insert(at, number) }
}

pub fn Opponents.count(self, player: Str) -> Int { @met.get(player)?.size else 0 }

pub proof fn each_is_counted_once(opponents: Opponents, player: Text, met: SpecSet<Text>) {
  require every other: Text { met.has(other) == opponents.has_met(player, other) }
  claim opponents.count(player) == met.size()

  if opponents.met.get(player) is some(numbers) {
    ids = numbers.map(number => opponents.numbered.keys()[number])
    prove every other: Text { ids.has(other) == opponents.has_met(player, other) }
    prove met == SpecSet.of(ids)
  }
}
