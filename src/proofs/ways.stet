// Lemmas about ways, which only the outlook's proofs use. Each names the rules that it backs.
part of ways

// **True times**, for `Outlook.trip_for`. A slower way to a door never makes up for it by arriving
// with a better heading. It loses at least 4 minutes, and for a load with no lean the worst heading
// costs just 4.
pub proof fn detours_never_pay(
  town: City,
  load: Pile,
  from: Pose,
  quick: [Direction],
  slow: [Direction],
  door: Spot,
  steady: Pile,
  onward: [Direction],
  address: Spot,
) {
  require city.is_inside(from.spot), pile.moment(steady.items) == 0

  spec after_quick = Pose { spot: door, heading: heading_after(from, quick) }
  spec after_slow = Pose { spot: door, heading: heading_after(from, slow) }
  claim if leads(town, load, from, quick, door)
      and leads(town, load, from, slow, door)
      and riding_time(town, from, quick) < riding_time(town, from, slow)
      and leads(town, steady, after_slow, onward, address) {
    leads(town, steady, after_quick, onward, address)
      and riding_time(town, from, quick) + riding_time(town, after_quick, onward)
        <= riding_time(town, from, slow) + riding_time(town, after_slow, onward)
  }

  // Both ways have the same ends, so their times differ by a multiple of 4.
  times_go_in_fours(town, load, from, quick, door)
  times_go_in_fours(town, load, from, slow, door)
}

// Give or take a multiple of 4, a way's time depends only on the squares at its ends.
proof fn times_go_in_fours(town: City, load: Pile, from: Pose, moves: [Direction], door: Spot) {
  require city.is_inside(from.spot)

  spec squares = door.x - from.spot.x + door.y - from.spot.y
  claim if leads(town, load, from, moves, door) {
    (riding_time(town, from, moves) - 2 * squares).floor_mod(4) == 0
  }

  if moves.first() is some(move) and can_move(town, load, from, move) {
    times_go_in_fours(town, load, from.after(move), moves[1..], door)
  }
}

// Whether each square of `other` is the same as in `town`, or is no road in `town`, or is open
// road, or is the best kind of bridge where `town` has one.
pub spec fn is_as_open(other: City, town: City) -> Bool {
  every spot: Spot {
    other.at(spot) == town.at(spot)
      or not town.at(spot).is_road()
      or other.at(spot) is :avenue
      or (other.at(spot) is :bridge(true) and town.at(spot) is :bridge(_))
  }
}

// **True times** and **No false $0**, for times that can't be beaten. A way in one city is a way in
// any that's as open, and takes no longer there.
pub proof fn leads_in_more_open(
  town: City,
  other: City,
  load: Pile,
  from: Pose,
  moves: [Direction],
  door: Spot,
) {
  require is_as_open(other, town), town.at(from.spot).is_road()

  claim if leads(town, load, from, moves, door) {
    leads(other, load, from, moves, door)
      and riding_time(other, from, moves) <= riding_time(town, from, moves)
  }

  if moves.first() is some(move) and can_move(town, load, from, move) {
    leads_in_more_open(town, other, load, from.after(move), moves[1..], door)
  }
}

// **True times**, for times with no question mark. A way that stays on the chart is a way in any
// city that agrees with the chart, and has an open road at the door. A load with no lean can also
// start from a square that isn't on the chart.
pub proof fn leads_in_charted(
  town: City,
  other: City,
  chart: Chart,
  load: Pile,
  from: Pose,
  moves: [Direction],
  door: Spot,
) {
  require every spot: Spot {
    if chart.has(spot) { other.at(spot) == town.at(spot) }
  }

  require other.at(door) is :avenue | :lane
  require moves.is_empty() or chart.has(from.spot) or pile.moment(load.items) == 0

  claim if leads(town, load, from, moves, door) and stays_on(chart, from, moves) {
    leads(other, load, from, moves, door)
  }

  if moves.size > 1
      and can_move(town, load, from, moves[0])
      and chart.has(from.after(moves[0]).spot) {
    leads_in_charted(town, other, chart, load, from.after(moves[0]), moves[1..], door)
  }
}

// **Bridges** and **True times.** A way that stays on the chart takes just as long in both cities,
// unless its door is on a bridge in either.
pub proof fn takes_as_long_in_charted(
  town: City,
  other: City,
  chart: Chart,
  load: Pile,
  from: Pose,
  moves: [Direction],
  door: Spot,
) {
  require every spot: Spot {
    if chart.has(spot) { other.at(spot) == town.at(spot) }
  }

  require town.at(door) is not :bridge(_), other.at(door) is not :bridge(_)

  claim if leads(town, load, from, moves, door) and stays_on(chart, from, moves) {
    riding_time(other, from, moves) == riding_time(town, from, moves)
  }

  if moves.first() is some(move) and can_move(town, load, from, move) {
    takes_as_long_in_charted(town, other, chart, load, from.after(move), moves[1..], door)
  }
}
