// Makes up the jobs that people phone in.
import random { Rng }
import ./city { City, Terrain }
import ./grid { Direction, Spot }
import ./handling
import ./job { Cargo, Job, Tag }
import ./pile { Pile }
import ./schedule

// In squares, by the best route that the cargo fits.
const shortest_trip = 14
const longest_trip = 36

// A job allows between these many minutes more than its squares would take, until closing time.
const least_slack = 90
const most_slack = 200

// Most jobs start and end close to where a waiting one does, so that they can be combined.
const companion_chance = 0.7
const neighborhood = 6

const sofa_chance = 0.2

// Where the rider is, when, and with which jobs open. Those in `waiting` haven't been picked up.
pub data Situation { rider: Spot, now: Int, open: [Job], waiting: [Job] }

// **Fair work.** There's a way for the empty bike to the cargo, and a way on with that on top. At 2
// minutes a square, 10 for a bridge, and 4 to turn back before each leg, they end by the deadline
// and before 18:00.
pub spec fn can_be_done(town: City, rider: Spot, now: Int, job: Job) -> Bool {
  any approach: Int {
    any trip: Int {
      has_way(town, 2, 2, rider, job.from, approach)
        and has_way(town, max(2, job.cargo.width), 2 + job.cargo.height, job.from, job.to, trip)
        and now + approach + trip + 8 <= min(job.due, 18 * 60 - 1)
    }
  }
}

// Whether a load of this size can get from one spot to the other in so many minutes.
spec fn has_way(town: City, width: Int, height: Int, from: Spot, to: Spot, minutes: Int) -> Bool {
  if minutes <= 0 { return minutes == 0 and to == from }
  earlier = minutes - if town.at(to) is :bridge(_) { 10 } else { 2 }
  admits(town.at(to), width, height) and any before: Spot {
    are_neighbors(before, to) and has_way(town, width, height, from, before, earlier)
  }
}

spec fn are_neighbors(one: Spot, other: Spot) -> Bool {
  (one.x - other.x).abs() + (one.y - other.y).abs() == 1
}

spec fn admits(terrain: Terrain, width: Int, height: Int) -> Bool {
  width <= 9 and height <= 9 and match terrain {
    :building | :canal => false
    :avenue | :lane | :bridge(_) => true
    :alley(gap) => width <= gap
    :arch(headroom) => height <= headroom
  }
}

// Returns a job that an empty bike could do on time, with a letter, a cargo and addresses that no
// open job has. It's none if the board is full, or no job was found that could be done today.
pub fn next_job(edit rng: Rng, town: City, situation: Situation) -> Job? {
  claim if result is some(job) { can_be_done(town, situation.rider, situation.now, job) }
  claim if result is some(job) {
    job.due < 18 * 60 and every other in situation.open {
      other.tag != job.tag
        and other.cargo != job.cargo
        and not [other.from, other.to].has(job.from)
        and not [other.from, other.to].has(job.to)
    }
  }

  Situation { rider, now, open, waiting } = situation
  tag = try Tag.all.first_where(each => not open.any(other => other.tag == each))
  cargo = try choose_cargo(edit rng, situation)
  addresses = city.junctions().filter(spot => {
    town.at(spot).is_road() and not open.any(other => other.from == spot or other.to == spot)
  })

  approaches = distances(town, Pile.new(), rider)
  companion = if rng.chance(companion_chance) { rng.choice(waiting) } else { none }
  for from in by_preference(edit rng, addresses, companion?.from) {
    approach = approaches.get(from) else continue
    least_riding = approach.minutes + shortest_trip * schedule.per_square
    if arrival(now, least_riding) >= schedule.closing { continue }
    draft = Job { tag, cargo, from, to: from, fare: 0, due: schedule.last_minute }
    var load = Pile.new()
    load.strap(draft, :top)
    prove load.width() == max(2, cargo.width) and load.height() == 2 + cargo.height
    trips = distances(town, load, from)
    destinations = addresses.filter(to => {
      trips.get(to) is some(trip)
        and shortest_trip <= trip.squares <= longest_trip
        and arrival(now, approach.minutes + trip.minutes) < schedule.closing
    })

    to = by_preference(edit rng, destinations, companion?.to).first() else continue
    trip = trips[to]
    slack = rng.between(least_slack, most_slack)
    usual = arrival(now, (approach.squares + trip.squares) * schedule.per_square) + slack

    // Bridges come out of the slack, unless there are so many that it wouldn't cover them.
    due = max(usual, arrival(now, approach.minutes + trip.minutes))
    fare = cargo.base_fare + trip.squares / 3
    return Job { ..draft, to, fare, due: min(due.round_up(10), schedule.last_minute) }
  }

  none
}

// Shuffles the addresses, and then puts those in the neighborhood of `near` first.
fn by_preference(edit rng: Rng, take addresses: List<Spot>, near: Spot?) -> List<Spot> {
  claim every address in result { (old addresses).has(address) }

  rng.shuffle(edit addresses)
  if near is some(center) {
    addresses.sort_by(address => address.blocks_to(center) / neighborhood)
  }

  addresses
}

// The rider may have to turn back at the start of each leg.
fn arrival(now: Int, riding: Int) -> Int { now + riding + 2 * schedule.turning_back }

// Each day begins with a sofa, and more turn up often.
fn choose_cargo(edit rng: Rng, situation: Situation) -> Cargo? {
  unused = Cargo.all.filter(cargo => not situation.open.any(other => other.cargo == cargo))
  if unused.has(:sofa) and (situation.now == schedule.opening or rng.chance(sofa_chance)) {
    return :sofa
  }

  rng.choice(unused)
}

// The fewest squares and the fewest minutes. They're for different ways, if it's quicker to go
// around a bridge.
data Distance { squares: Int, minutes: Int }

// How far it is to each spot that a steady load can reach. A spot is looked at again whenever a
// quicker way to it turns up.
fn distances(town: City, load: Pile, from: Spot) -> Map<Spot, Distance> {
  spec width = load.width()
  spec height = load.height()
  claim every spot, distance in result {
    has_way(town, width, height, from, spot, distance.minutes)
  }

  var found = Map.of_pairs([(from, Distance { squares: 0, minutes: 0 })]), pending = Deque<Spot>()
  pending.push_back(from)
  while pending.pop_front() is some(spot) {
    invariant every each, distance in found {
      distance.minutes >= 0 and has_way(town, width, height, from, each, distance.minutes)
    }

    here = found[spot]
    for direction in Direction.all {
      next = spot.next(direction)
      ahead = town.at(next)
      minutes = here.minutes + schedule.for_move(:straight, ahead)
      known = found.get(next)
      is_quicker = known is not some(rival) or minutes < rival.minutes
      if is_quicker and handling.obstacle(load, ahead) is none {
        prove are_neighbors(spot, next) and admits(ahead, width, height)

        // The search is breadth first, so the first way to a spot has the fewest squares.
        found[next] = Distance { squares: known?.squares else (here.squares + 1), minutes }
        pending.push_back(next)
      }
    }
  }

  found
}
