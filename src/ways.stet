// Finds the quickest way for a load from one square to another.
import ./chart { Chart }
import ./city { City }
import ./grid { Direction, Spot }
import ./handling
import ./pile { Pile }
import ./schedule

// Where the bike is, and which way it faces.
pub data Pose { spot: Spot, heading: Direction }

fn Pose.after(self, move: Direction) -> Pose { Pose { spot: @spot.next(move), heading: move } }

// `is_mapped` leaves out the squares at either end.
pub data Way { start: Pose, moves: List<Direction>, minutes: Int, is_mapped: Bool }

// The square that each move leads to.
pub fn Way.squares(self) -> List<Spot> {
  var squares = List<Spot>(), spot = @start.spot
  for move in @moves {
    spot = spot.next(move)
    squares.push(spot)
  }

  squares
}

fn is_clear(town: City, load: Pile, from: Pose, move: Direction) -> Bool {
  ahead = town.at(from.spot.next(move))
  handling.judge(load, town.at(from.spot), from.heading.turn_to(move), ahead) is :clear
}

fn minutes_for(heading: Direction, move: Direction) -> Int {
  schedule.per_square + if heading.turn_to(move) is :back { schedule.turning_back } else { 0 }
}

// The best that's been found of the ways to a pose. `before` is the heading that the bike had a
// move earlier, and is none at the start.
data Arrival { minutes: Int, unmapped: Int, before: Direction? }

fn Arrival.beats(self, other: Arrival?) -> Bool {
  rival = other else return true
  @minutes < rival.minutes or (@minutes == rival.minutes and @unmapped < rival.unmapped)
}

const poses = 4 * city.columns * city.rows

// This is a list and not a Map, since each key that's pressed starts a dozen searches.
type Arrivals { slots: List<Arrival?> } where slots.size == poses

fn slot_of(pose: Pose) -> Int {
  4 * (pose.spot.y * city.columns + pose.spot.x) + Int(pose.heading)
}

fn Arrivals.at(self, pose: Pose) -> Arrival? {
  if city.is_inside(pose.spot) { @slots[slot_of(pose)] } else { none }
}

fn Arrivals.set(edit self, pose: Pose, arrival: Arrival) {
  require city.is_inside(pose.spot)

  @slots[slot_of(pose)] = arrival
}

// The bike may start with any of the `headings`. Among ways that are equally quick, this returns
// one with the fewest squares that aren't on the chart.
pub fn quickest(
  town: City,
  chart: Chart,
  load: Pile,
  from: Spot,
  headings: [Direction],
  door: Spot,
) -> Way? {
  arrivals = explore(town, chart, load, from, headings)
  var best: Pose? = none
  for heading in Direction.all {
    end = Pose { spot: door, heading }
    arrival = arrivals.at(end) else continue
    if best is not some(rival) or arrival.beats(arrivals.at(rival)) { best = end }
  }

  retrace(arrivals, chart, try best)
}

// A pose is looked at again whenever a better way to it turns up.
fn explore(town: City, chart: Chart, load: Pile, from: Spot, headings: [Direction]) -> Arrivals {
  var arrivals = Arrivals { slots: List.filled(poses, none) }, pending = Deque<Pose>()
  for heading in headings {
    start = Pose { spot: from, heading }
    arrivals.set(start, Arrival { minutes: 0, unmapped: 0, before: none })
    pending.push_back(start)
  }

  while pending.pop_front() is some(pose) {
    here = arrivals.at(pose) else panic("a pending pose has been reached")
    unmapped = here.unmapped + Int(not chart.has(pose.spot))
    for move in Direction.all {
      next = pose.after(move)
      minutes = here.minutes + minutes_for(pose.heading, move)
      arrival = Arrival { minutes, unmapped, before: pose.heading }
      if arrival.beats(arrivals.at(next)) and is_clear(town, load, pose, move) {
        arrivals.set(next, arrival)
        pending.push_back(next)
      }
    }
  }

  arrivals
}

// Builds the way backward from its end.
fn retrace(arrivals: Arrivals, chart: Chart, end: Pose) -> Way {
  var way = Way { start: end, moves: [], minutes: 0, is_mapped: true }
  while arrivals.at(way.start)?.before is some(heading) {
    Pose { spot, heading: move } = way.start
    way.is_mapped = way.is_mapped and (way.moves.is_empty() or chart.has(spot))
    way.start = Pose { spot: spot.previous(move), heading }
    way.moves.insert(0, move)
    way.minutes += minutes_for(heading, move)
  }

  way
}
