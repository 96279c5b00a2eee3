// Finds the quickest way for a load from one square to another.
import ./chart { Chart }
import ./city { City }
import ./grid { Direction, Spot, right_of }
import ./handling
import ./pile { Pile }
import ./schedule

// Where the bike is, and which way it faces.
pub data Pose { spot: Spot, heading: Direction }

fn Pose.after(self, move: Direction) -> Pose { Pose { spot: @spot.next(move), heading: move } }

// `is_mapped` leaves out the squares at either end.
pub data Way { start: Pose, moves: List<Direction>, minutes: Int, is_mapped: Bool }

// The square that each move leads to.
pub fn Way.squares(self) -> List<Spot> {
  var squares = List<Spot>(), spot = @start.spot
  for move in @moves {
    spot = spot.next(move)
    squares.push(spot)
  }

  squares
}

// Whether the moves end at the door, and none of them is refused or flagged.
pub spec fn leads(town: City, load: Pile, from: Pose, moves: [Direction], door: Spot) -> Bool {
  move = moves.first() else return from.spot == door
  can_move(town, load, from, move) and leads(town, load, from.after(move), moves[1..], door)
}

spec fn can_move(town: City, load: Pile, from: Pose, move: Direction) -> Bool {
  handling.fits(load, town.at(from.spot.next(move)))
    and not handling.overturns(load, town.at(from.spot), from.heading, move)
}

pub spec fn riding_time(town: City, from: Pose, moves: [Direction]) -> Int {
  claim result >= 0

  move = moves.first() else return 0
  move_time(town, from, move) + riding_time(town, from.after(move), moves[1..])
}

pub spec fn move_time(town: City, from: Pose, move: Direction) -> Int {
  usual = if right_of(right_of(move)) == from.heading { 6 } else { 2 }
  if town.at(from.spot.next(move)) is :bridge(_) { usual + 8 } else { usual }
}

// Which way the bike faces once it has made the moves.
pub spec fn heading_after(from: Pose, moves: [Direction]) -> Direction {
  moves.last() else from.heading
}

// Whether each square between the first and the last is on the chart.
pub spec fn stays_on(chart: Chart, from: Pose, moves: [Direction]) -> Bool {
  if moves.size <= 1 { return true }
  chart.has(from.after(moves[0]).spot) and stays_on(chart, from.after(moves[0]), moves[1..])
}

// Whether any moves that lead to the door take at least as long as the way that was found.
pub spec fn is_unbeaten(found: Way?, town: City, load: Pile, from: Pose, door: Spot) -> Bool {
  every moves: [Direction] {
    if leads(town, load, from, moves, door) {
      found is some(way) and way.minutes <= riding_time(town, from, moves)
    }
  }
}

fn is_clear(town: City, load: Pile, from: Pose, move: Direction) -> Bool {
  claim result == can_move(town, load, from, move)

  ahead = town.at(from.spot.next(move))
  handling.judge(load, town.at(from.spot), from.heading.turn_to(move), ahead) is :clear
}

fn minutes_for(town: City, from: Pose, move: Direction) -> Int {
  claim result == move_time(town, from, move)

  schedule.for_move(from.heading.turn_to(move), town.at(from.spot.next(move)))
}

// The best that's been found of the ways to a pose. `before` is the heading that the bike had a
// move earlier, and is none at the start.
data Arrival { minutes: Int, unmapped: Int, before: Direction? }

fn Arrival.beats(self, other: Arrival?) -> Bool {
  rival = other else return true
  @minutes < rival.minutes or (@minutes == rival.minutes and @unmapped < rival.unmapped)
}

const poses = 4 * city.columns * city.rows

// This is a list and not a Map, since each key that's pressed starts a dozen searches.
type Arrivals { slots: List<Arrival?> } where slots.size == poses

fn slot_of(pose: Pose) -> Int {
  4 * (pose.spot.y * city.columns + pose.spot.x) + Int(pose.heading)
}

fn Arrivals.at(self, pose: Pose) -> Arrival? {
  if city.is_inside(pose.spot) { @slots[slot_of(pose)] } else { none }
}

fn Arrivals.set(edit self, pose: Pose, arrival: Arrival) {
  require city.is_inside(pose.spot)

  claim every other: Pose {
    @at(other) == if other == pose { some(arrival) } else { (old self).at(other) }
  }

  @slots[slot_of(pose)] = arrival
}

fn Arrivals.best_at(self, spot: Spot) -> Pose? {
  claim if result is some(best) { best.spot == spot and @at(best) is not none }
  claim every heading: Direction {
    if @at(Pose { spot, heading }) is some(arrival) {
      result is some(best) and is_reached_by(self, best, arrival.minutes)
    }
  }

  var best: Pose? = none
  for heading in Direction.all {
    pose = Pose { spot, heading }
    arrival = @at(pose) else continue
    if best is not some(rival) or arrival.beats(@at(rival)) { best = pose }
  }

  best
}

spec fn is_reached_by(arrivals: Arrivals, pose: Pose, minutes: Int) -> Bool {
  arrivals.at(pose) is some(arrival) and arrival.minutes <= minutes
}

// Whether no move from this pose would get anywhere sooner than has been found.
spec fn is_settled(arrivals: Arrivals, town: City, load: Pile, pose: Pose) -> Bool {
  here = arrivals.at(pose) else return true
  every move: Direction {
    if can_move(town, load, pose, move) {
      is_reached_by(arrivals, pose.after(move), here.minutes + move_time(town, pose, move))
    }
  }
}

// Whether what's been found for this pose is a start, or a move on from something else that has.
spec fn is_founded(
  arrivals: Arrivals,
  town: City,
  load: Pile,
  from: Spot,
  headings: [Direction],
  pose: Pose,
) -> Bool {
  here = arrivals.at(pose) else return true
  here.minutes >= 0 and match here.before {
    none => pose.spot == from and headings.has(pose.heading)
    some(heading) => {
      before = Pose { spot: pose.spot.previous(pose.heading), heading }
      can_move(town, load, before, pose.heading)
        and is_reached_by(arrivals, before, here.minutes - move_time(town, before, pose.heading))
    }
  }
}

// Once every pose is settled, no run of moves is quicker than what's been found.
proof fn none_is_quicker(
  arrivals: Arrivals,
  town: City,
  load: Pile,
  from: Pose,
  minutes: Int,
  moves: [Direction],
  door: Spot,
) {
  require every pose: Pose { is_settled(arrivals, town, load, pose) }
  require is_reached_by(arrivals, from, minutes)

  claim if leads(town, load, from, moves, door) {
    any heading: Direction {
      is_reached_by(
        arrivals,
        Pose { spot: door, heading },
        minutes + riding_time(town, from, moves),
      )
    }
  }

  if moves.first() is some(move) and can_move(town, load, from, move) {
    later = minutes + move_time(town, from, move)
    none_is_quicker(arrivals, town, load, from.after(move), later, moves[1..], door)
  }
}

// The bike may start with any of the `headings`. Among ways that are equally quick, this returns
// one with the fewest squares that aren't on the chart.
pub fn quickest(
  town: City,
  chart: Chart,
  load: Pile,
  from: Spot,
  headings: [Direction],
  door: Spot,
) -> Way? {
  claim if result is some(way) {
    way.start.spot == from
      and headings.has(way.start.heading)
      and leads(town, load, way.start, way.moves, door)
      and way.minutes == riding_time(town, way.start, way.moves)
      and way.is_mapped == stays_on(chart, way.start, way.moves)
  }

  claim every heading in headings {
    is_unbeaten(result, town, load, Pose { spot: from, heading }, door)
  }

  arrivals = explore(town, chart, load, from, headings)
  prove every heading in headings {
    every moves: [Direction] {
      if leads(town, load, Pose { spot: from, heading }, moves, door) {
        any last: Direction {
          is_reached_by(
            arrivals,
            Pose { spot: door, heading: last },
            riding_time(town, Pose { spot: from, heading }, moves),
          )
        }
      }
    }
  } by {
    none_is_quicker(arrivals, town, load, Pose { spot: from, heading }, 0, moves, door)
  }

  // The way is built backward from its end.
  end = try arrivals.best_at(door)
  spec least = arrivals.at(end)?.minutes else 0
  var way = Way { start: end, moves: [], minutes: 0, is_mapped: true }
  while arrivals.at(way.start)?.before is some(heading) {
    // What's been built leads to the door, and leaves enough time to get to where it starts.
    invariant leads(town, load, way.start, way.moves, door)
    invariant is_reached_by(arrivals, way.start, least - way.minutes)

    prove is_founded(arrivals, town, load, from, headings, way.start)
    Pose { spot, heading: move } = way.start
    way.is_mapped = way.is_mapped and (way.moves.is_empty() or chart.has(spot))
    way.start = Pose { spot: spot.previous(move), heading }
    way.moves.insert(0, move)
    way.minutes += minutes_for(town, way.start, move)
  }

  way
}

// A pose is looked at again whenever a better way to it turns up.
fn explore(town: City, chart: Chart, load: Pile, from: Spot, headings: [Direction]) -> Arrivals {
  claim every heading in headings { is_reached_by(result, Pose { spot: from, heading }, 0) }
  claim every pose: Pose { is_settled(result, town, load, pose) }
  claim every pose: Pose { is_founded(result, town, load, from, headings, pose) }

  var arrivals = Arrivals { slots: List.filled(poses, none) }, pending = Deque<Pose>()
  for done, heading in headings {
    invariant every each in headings[..done] {
      is_reached_by(arrivals, Pose { spot: from, heading: each }, 0)
    }

    invariant every each: Pose { arrivals.at(each) is none or pending.has(each) }
    invariant every each: Pose { is_founded(arrivals, town, load, from, headings, each) }

    start = Pose { spot: from, heading }
    arrivals.set(start, Arrival { minutes: 0, unmapped: 0, before: none })
    pending.push_back(start)
  }

  while pending.pop_front() is some(pose) {
    invariant every each in headings {
      is_reached_by(arrivals, Pose { spot: from, heading: each }, 0)
    }

    invariant every each: Pose { is_settled(arrivals, town, load, each) or pending.has(each) }
    invariant every each: Pose { is_founded(arrivals, town, load, from, headings, each) }

    here = arrivals.at(pose) else panic("a pending pose has been reached")
    unmapped = here.unmapped + Int(not chart.has(pose.spot))
    for done, move in Direction.all {
      invariant every each in headings {
        is_reached_by(arrivals, Pose { spot: from, heading: each }, 0)
      }

      invariant every each: Pose {
        each == pose or is_settled(arrivals, town, load, each) or pending.has(each)
      }

      invariant every each: Pose { is_founded(arrivals, town, load, from, headings, each) }
      invariant arrivals.at(pose) == here
      invariant every each in Direction.all[..done] {
        if can_move(town, load, pose, each) {
          is_reached_by(arrivals, pose.after(each), here.minutes + move_time(town, pose, each))
        }
      }

      next = pose.after(move)
      minutes = here.minutes + minutes_for(town, pose, move)
      arrival = Arrival { minutes, unmapped, before: pose.heading }
      if arrival.beats(arrivals.at(next)) and is_clear(town, load, pose, move) {
        arrivals.set(next, arrival)
        pending.push_back(next)
      }
    }
  }

  arrivals
}

// Whether each square of `other` is the same as in `town`, or is no road in `town`, or is open
// road, or is the best kind of bridge where `town` has one.
pub spec fn is_as_open(other: City, town: City) -> Bool {
  every spot: Spot {
    other.at(spot) == town.at(spot)
      or not town.at(spot).is_road()
      or other.at(spot) is :avenue
      or (other.at(spot) is :bridge(true) and town.at(spot) is :bridge(_))
  }
}

// A way in one city is a way in any that's as open, and takes no longer there.
pub proof fn leads_in_more_open(
  town: City,
  other: City,
  load: Pile,
  from: Pose,
  moves: [Direction],
  door: Spot,
) {
  require is_as_open(other, town), town.at(from.spot).is_road()

  claim if leads(town, load, from, moves, door) {
    leads(other, load, from, moves, door)
      and riding_time(other, from, moves) <= riding_time(town, from, moves)
  }

  if moves.first() is some(move) and can_move(town, load, from, move) {
    leads_in_more_open(town, other, load, from.after(move), moves[1..], door)
  }
}

// A way that stays on the chart is a way in any city that agrees with the chart, and has an open
// road at the door.
pub proof fn leads_in_charted(
  town: City,
  other: City,
  chart: Chart,
  load: Pile,
  from: Pose,
  moves: [Direction],
  door: Spot,
) {
  require every spot: Spot {
    if chart.has(spot) { other.at(spot) == town.at(spot) }
  }

  require other.at(door) is :avenue | :lane, moves.is_empty() or chart.has(from.spot)

  claim if leads(town, load, from, moves, door) and stays_on(chart, from, moves) {
    leads(other, load, from, moves, door)
  }

  if moves.size > 1
      and can_move(town, load, from, moves[0])
      and chart.has(from.after(moves[0]).spot) {
    leads_in_charted(town, other, chart, load, from.after(moves[0]), moves[1..], door)
  }
}

// Such a way takes just as long in both cities, unless its door is on a bridge in either.
pub proof fn takes_as_long_in_charted(
  town: City,
  other: City,
  chart: Chart,
  load: Pile,
  from: Pose,
  moves: [Direction],
  door: Spot,
) {
  require every spot: Spot {
    if chart.has(spot) { other.at(spot) == town.at(spot) }
  }

  require town.at(door) is not :bridge(_), other.at(door) is not :bridge(_)

  claim if leads(town, load, from, moves, door) and stays_on(chart, from, moves) {
    riding_time(other, from, moves) == riding_time(town, from, moves)
  }

  if moves.first() is some(move) and can_move(town, load, from, move) {
    takes_as_long_in_charted(town, other, chart, load, from.after(move), moves[1..], door)
  }
}
