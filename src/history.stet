// The matches that count, in the order played. A match can be slotted in or taken out anywhere, and
// only the later ones whose players it affected are replayed.
import server/store
import ./elo { Lineup, Rated }

// When a match was played, and then its id, which breaks a tie by which was reported first.
pub type Slot = (Moment, Text)

pub data RatedIndexes { player: store.Index<Text> }

pub RatedIndexes is store.Indexes<Slot, Rated> {
  fn add_keys(edit self, _slot: Slot, rated: Rated) {
    Lineup { winners, losers } = rated.lineup
    @player.add(winners[0])
    @player.add(losers[0])
    if rated.lineup.is_doubles() {
      @player.add(winners[1])
      @player.add(losers[1])
    }
  }
}

pub type History {
  pub readonly rows: store.Table<Slot, Rated, store.InMemory, RatedIndexes> = store.Table(),
}

pub History is store.Tables

pub fn History.new() -> History { History {} }

// A later match that was rated again, because a player now brings a different rating to it.
pub data Replay { slot: Slot, was: Rated, now: Rated }

// How far each player's rating is from what it was before an edit. It leaves out those at 0.
pub type Shifts = Map<Text, Int>

// What followed from an edit: the matches that were replayed, in order, and the shifts at the end.
pub data Ripple { replays: List<Replay>, shifts: Shifts }

// A player's rating just before `end`, or after all their matches if it's none.
pub fn History.rating(self, player: Str, end: Slot? = none) -> Int {
  latest = @rows.all_with_key(it => it.player, player).before(end).reversed().limit(1).to_list()
  if latest.first() is some((_, rated)) { rated.after(player) } else { elo.starting_rating }
}

pub fn History.insert(edit self, slot: Slot, lineup: Lineup) -> Ripple {
  rated = elo.rate(
    lineup,
    lineup.winners.map(player => @rating(player, slot)),
    lineup.losers.map(player => @rating(player, slot)),
  )
  var shifts = Shifts()
  move_points(edit shifts, lineup, rated.points)
  @rows.insert(slot, rated)
  @replay_after(slot, shifts)
}

pub fn History.remove(edit self, slot: Slot) -> Ripple {
  rated = @rows.get(slot) else panic("there's no match in that slot")
  var shifts = Shifts()
  move_points(edit shifts, rated.lineup, -rated.points)
  @rows.remove(slot)
  @replay_after(slot, shifts)
}

fn History.replay_after(edit self, start: Slot, take shifts: Shifts) -> Ripple {
  var replays = List<Replay>()
  later = @rows.all().after(start).keys()
  for slot in later {
    was = @rows.get(slot) else never
    lineup = was.lineup
    if not (is_shifted(lineup.winners, shifts) or is_shifted(lineup.losers, shifts)) { continue }

    now = elo.rate(
      lineup,
      shifted(lineup.winners, was.winners_before, shifts),
      shifted(lineup.losers, was.losers_before, shifts),
    )
    move_points(edit shifts, lineup, now.points - was.points)
    @rows.put(slot, now)
    replays.push(Replay { slot, was, now })
  }

  Ripple { replays, shifts }
}

fn shift_of(shifts: Shifts, player: Str) -> Int { shifts.get(player) else 0 }

fn is_shifted(side: [Text], shifts: Shifts) -> Bool { side.any(player => shifts.has(player)) }

fn shifted(side: [Text], ratings: [Int], shifts: Shifts) -> List<Int> {
  List.filled_by(side.size, seat => ratings[seat] + shift_of(shifts, side[seat]))
}

fn move_points(edit shifts: Shifts, lineup: Lineup, points: Int) {
  if points == 0 { return }
  for player in lineup.winners { add_shift(edit shifts, player, points) }
  for player in lineup.losers { add_shift(edit shifts, player, -points) }
}

fn add_shift(edit shifts: Shifts, player: Str, points: Int) {
  total = shift_of(shifts, player) + points
  if total == 0 { _ = shifts.swap_remove(player) } else { shifts[player] = total }
}
