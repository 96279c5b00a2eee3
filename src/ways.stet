// Finds the quickest way for a load from one square to another.
import ./chart { Chart }
import ./city { City }
import ./grid { Direction, Spot, right_of }
import ./handling
import ./pile { Pile }
import ./schedule

part proofs/ways

// Where the bike is, and which way it faces.
pub data Pose { spot: Spot, heading: Direction }

fn Pose.after(self, move: Direction) -> Pose { Pose { spot: @spot.next(move), heading: move } }

// `is_mapped` leaves out the squares at either end.
pub data Way { start: Pose, moves: List<Direction>, minutes: Int, is_mapped: Bool }

// The square that each move leads to.
pub fn Way.squares(self) -> List<Spot> {
  var squares = List<Spot>(), spot = @start.spot
  for move in @moves {
    spot = spot.next(move)
    squares.push(spot)
  }

  squares
}

pub fn Way.last_heading(self) -> Direction {
  claim result == heading_after(@start, @moves)

  @moves.last() else @start.heading
}

pub fn Way.unmapped_squares(self, chart: Chart) -> Int {
  @squares().count(spot => not chart.has(spot))
}

// Whether the moves end at the door, and none of them is refused or flagged.
pub spec fn leads(town: City, load: Pile, from: Pose, moves: [Direction], door: Spot) -> Bool {
  move = moves.first() else return from.spot == door
  can_move(town, load, from, move) and leads(town, load, from.after(move), moves[1..], door)
}

spec fn can_move(town: City, load: Pile, from: Pose, move: Direction) -> Bool {
  handling.fits(load, town.at(from.spot.next(move)))
    and not handling.overturns(load, town.at(from.spot), from.heading, move)
}

pub spec fn riding_time(town: City, from: Pose, moves: [Direction]) -> Int {
  claim result >= 0

  move = moves.first() else return 0
  move_time(town, from, move) + riding_time(town, from.after(move), moves[1..])
}

pub spec fn move_time(town: City, from: Pose, move: Direction) -> Int {
  usual = if right_of(right_of(move)) == from.heading { 6 } else { 2 }
  if town.at(from.spot.next(move)) is :bridge(_) { usual + 8 } else { usual }
}

// Which way the bike faces once it has made the moves.
pub spec fn heading_after(from: Pose, moves: [Direction]) -> Direction {
  moves.last() else from.heading
}

// Whether each square between the first and the last is on the chart.
pub spec fn stays_on(chart: Chart, from: Pose, moves: [Direction]) -> Bool {
  if moves.size <= 1 { return true }
  chart.has(from.after(moves[0]).spot) and stays_on(chart, from.after(moves[0]), moves[1..])
}

// Whether the way leads to the door, and what it says of itself is true.
pub spec fn is_way(way: Way, town: City, chart: Chart, load: Pile, from: Pose, door: Spot) -> Bool {
  way.start == from
    and leads(town, load, from, way.moves, door)
    and way.minutes == riding_time(town, from, way.moves)
    and way.is_mapped == stays_on(chart, from, way.moves)
}

// Whether any moves that lead to the door take at least as long as the way that was found.
pub spec fn is_unbeaten(found: Way?, town: City, load: Pile, from: Pose, door: Spot) -> Bool {
  every moves: [Direction] {
    if leads(town, load, from, moves, door) {
      found is some(way) and way.minutes <= riding_time(town, from, moves)
    }
  }
}

fn is_clear(town: City, load: Pile, from: Pose, move: Direction) -> Bool {
  claim result == can_move(town, load, from, move)

  ahead = town.at(from.spot.next(move))
  handling.judge(load, town.at(from.spot), from.heading.turn_to(move), ahead) is :clear
}

fn minutes_for(town: City, from: Pose, move: Direction) -> Int {
  claim result == move_time(town, from, move)

  schedule.for_move(from.heading.turn_to(move), town.at(from.spot.next(move)))
}

// The best that's been found of the ways to a pose. `before` is the heading that the bike had a
// move earlier, and is none at the start.
data Arrival { minutes: Int, unmapped: Int, before: Direction? }

fn Arrival.beats(self, other: Arrival?) -> Bool {
  rival = other else return true
  @minutes < rival.minutes or (@minutes == rival.minutes and @unmapped < rival.unmapped)
}

const poses = 4 * city.columns * city.rows

// This is a list and not a Map, since each key that's pressed starts a dozen searches.
type Arrivals { slots: List<Arrival?> } where slots.size == poses

fn slot_of(pose: Pose) -> Int {
  4 * (pose.spot.y * city.columns + pose.spot.x) + Int(pose.heading)
}

fn Arrivals.at(self, pose: Pose) -> Arrival? {
  if city.is_inside(pose.spot) { @slots[slot_of(pose)] } else { none }
}

fn Arrivals.set(edit self, pose: Pose, arrival: Arrival) {
  require city.is_inside(pose.spot)

  claim every other: Pose {
    @at(other) == if other == pose { some(arrival) } else { (old self).at(other) }
  }

  @slots[slot_of(pose)] = arrival
}

fn Arrivals.soonest_at(self, spot: Spot) -> Int? {
  claim every heading: Direction {
    if @at(Pose { spot, heading }) is some(arrival) {
      result is some(least) and least <= arrival.minutes
    }
  }

  claim if result is some(least) {
    any heading: Direction { @at(Pose { spot, heading })?.minutes == least }
  }

  var soonest: Int? = none
  for heading in Direction.all {
    arrival = @at(Pose { spot, heading }) else continue
    if soonest is not some(rival) or arrival.minutes < rival { soonest = arrival.minutes }
  }

  soonest
}

spec fn is_reached_by(arrivals: Arrivals, pose: Pose, minutes: Int) -> Bool {
  arrivals.at(pose) is some(arrival) and arrival.minutes <= minutes
}

// Whether no move from this pose would get anywhere sooner than has been found.
spec fn is_settled(arrivals: Arrivals, town: City, load: Pile, pose: Pose) -> Bool {
  here = arrivals.at(pose) else return true
  every move: Direction {
    if can_move(town, load, pose, move) {
      is_reached_by(arrivals, pose.after(move), here.minutes + move_time(town, pose, move))
    }
  }
}

// Whether what's been found for this pose is the start, or a move on from something else that has.
spec fn is_founded(arrivals: Arrivals, town: City, load: Pile, from: Pose, pose: Pose) -> Bool {
  here = arrivals.at(pose) else return true
  here.minutes >= 0 and match here.before {
    none => pose == from
    some(heading) => {
      before = Pose { spot: pose.spot.previous(pose.heading), heading }
      can_move(town, load, before, pose.heading)
        and is_reached_by(arrivals, before, here.minutes - move_time(town, before, pose.heading))
    }
  }
}

// Once every pose is settled, no run of moves is quicker than what's been found.
proof fn none_is_quicker(
  arrivals: Arrivals,
  town: City,
  load: Pile,
  from: Pose,
  minutes: Int,
  moves: [Direction],
  door: Spot,
) {
  require every pose: Pose { is_settled(arrivals, town, load, pose) }
  require is_reached_by(arrivals, from, minutes)

  claim if leads(town, load, from, moves, door) {
    is_reached_by(
      arrivals,
      Pose { spot: door, heading: heading_after(from, moves) },
      minutes + riding_time(town, from, moves),
    )
  }

  if moves.first() is some(move) and can_move(town, load, from, move) {
    later = minutes + move_time(town, from, move)
    none_is_quicker(arrivals, town, load, from.after(move), later, moves[1..], door)
  }
}

// Among ways that are equally quick, this returns one with the fewest squares that aren't on the
// chart.
pub fn quickest(town: City, chart: Chart, load: Pile, from: Pose, door: Spot) -> Way? {
  claim if result is some(way) { is_way(way, town, chart, load, from, door) }
  claim is_unbeaten(result, town, load, from, door)

  all_quickest(town, chart, load, from, door).min_by(way => way.unmapped_squares(chart))
}

// The quickest ways to the door, one for each heading that such a way can arrive with. Each has the
// fewest squares that aren't on the chart, of those that arrive that way.
pub fn all_quickest(town: City, chart: Chart, load: Pile, from: Pose, door: Spot) -> List<Way> {
  require city.is_inside(from.spot)

  claim every way in result {
    is_way(way, town, chart, load, from, door) and is_unbeaten(way, town, load, from, door)
  }

  claim every moves: [Direction] {
    if leads(town, load, from, moves, door) {
      any way in result {
        way.minutes < riding_time(town, from, moves)
          or heading_after(from, way.moves) == heading_after(from, moves)
      }
    }
  }

  arrivals = explore(town, chart, load, from)
  prove every moves: [Direction] {
    if leads(town, load, from, moves, door) {
      is_reached_by(
        arrivals,
        Pose { spot: door, heading: heading_after(from, moves) },
        riding_time(town, from, moves),
      )
    }
  } by {
    none_is_quicker(arrivals, town, load, from, 0, moves, door)
  }

  least = arrivals.soonest_at(door) else return []
  var found = List<Way>()
  for done, heading in Direction.all {
    invariant every way in found {
      is_way(way, town, chart, load, from, door) and way.minutes <= least
    }

    invariant every each in Direction.all[..done] {
      if arrivals.at(Pose { spot: door, heading: each })?.minutes == least {
        any way in found { heading_after(from, way.moves) == each }
      }
    }

    end = Pose { spot: door, heading }
    if arrivals.at(end)?.minutes == least {
      found.push(arrivals.way_to(end, town, chart, load, from))
    }
  }

  found
}

// The way is built backward from its end.
fn Arrivals.way_to(self, end: Pose, town: City, chart: Chart, load: Pile, from: Pose) -> Way {
  proved require @at(end) is not none
  proved require every pose: Pose { is_founded(self, town, load, from, pose) }

  spec least = @at(end)?.minutes else 0
  claim is_way(result, town, chart, load, from, end.spot)
  claim result.minutes <= least and heading_after(from, result.moves) == end.heading

  var way = Way { start: end, moves: [], minutes: 0, is_mapped: true }
  while @at(way.start)?.before is some(heading) {
    // What's been built leads to the door, and leaves enough time to get to where it starts.
    invariant is_way(way, town, chart, load, way.start, end.spot)
    invariant heading_after(way.start, way.moves) == end.heading
    invariant is_reached_by(self, way.start, least - way.minutes)

    Pose { spot, heading: move } = way.start
    way.is_mapped = way.is_mapped and (way.moves.is_empty() or chart.has(spot))
    way.start = Pose { spot: spot.previous(move), heading }
    way.moves.insert(0, move)
    way.minutes += minutes_for(town, way.start, move)
  }

  way
}

// A pose is looked at again whenever a better way to it turns up.
fn explore(town: City, chart: Chart, load: Pile, from: Pose) -> Arrivals {
  claim is_reached_by(result, from, 0)
  claim every pose: Pose { is_settled(result, town, load, pose) }
  claim every pose: Pose { is_founded(result, town, load, from, pose) }

  var arrivals = Arrivals { slots: List.filled(poses, none) }, pending = Deque<Pose>()
  arrivals.set(from, Arrival { minutes: 0, unmapped: 0, before: none })
  pending.push_back(from)
  while pending.pop_front() is some(pose) {
    invariant every each: Pose { is_settled(arrivals, town, load, each) or pending.has(each) }

    // This is what lets a way be traced back to the start.
    invariant every each: Pose { is_founded(arrivals, town, load, from, each) }

    here = arrivals.at(pose) else panic("a pending pose has been reached")
    unmapped = here.unmapped + Int(not chart.has(pose.spot))
    for done, move in Direction.all {
      invariant every each: Pose {
        each == pose or is_settled(arrivals, town, load, each) or pending.has(each)
      }

      // Each move that's tried keeps every way traceable, as the outer loop needs.
      invariant every each: Pose { is_founded(arrivals, town, load, from, each) }
      invariant arrivals.at(pose) == here
      invariant every each in Direction.all[..done] {
        if can_move(town, load, pose, each) {
          is_reached_by(arrivals, pose.after(each), here.minutes + move_time(town, pose, each))
        }
      }

      next = pose.after(move)
      minutes = here.minutes + minutes_for(town, pose, move)
      arrival = Arrival { minutes, unmapped, before: pose.heading }
      if arrival.beats(arrivals.at(next)) and is_clear(town, load, pose, move) {
        arrivals.set(next, arrival)
        prove is_founded(arrivals, town, load, from, next)
        pending.push_back(next)
      }
    }
  }

  arrivals
}
