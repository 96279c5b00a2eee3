// Makes up the jobs that people phone in.
import random { Rng }
import ./city { City }
import ./grid { Direction, Spot }
import ./handling
import ./job { Cargo, Job, Tag }
import ./pile { Pile }
import ./schedule

// In squares, by the best route that the cargo fits.
const shortest_trip = 14
const longest_trip = 36

// A job allows between these many minutes more than it would take by itself, until closing time.
const least_slack = 90
const most_slack = 200

// Most jobs start and end close to where a waiting one does, which is what makes it pay to combine
// them.
const companion_chance = 0.7
const neighborhood = 6

const sofa_chance = 0.2

// Where the rider is, when, and with which jobs open. Those in `waiting` haven't been picked up.
pub data Situation { rider: Spot, now: Int, open: [Job], waiting: [Job] }

// Returns a job that an empty bike could do on time, with a letter, a cargo and addresses that no
// open job has. It's none if the board is full, or no job was found that could be done today.
pub fn next_job(edit rng: Rng, town: City, situation: Situation) -> Job? {
  Situation { rider, now, open, waiting } = situation
  tag = try Tag.all.first_where(each => not open.any(other => other.tag == each))
  cargo = try choose_cargo(edit rng, situation)
  addresses = city.junctions().filter(spot => {
    town.at(spot).is_road() and not open.any(other => other.from == spot or other.to == spot)
  })

  approaches = distances(town, Pile.new(), rider)
  companion = if rng.chance(companion_chance) { rng.choice(waiting) } else { none }
  for from in by_preference(edit rng, addresses, companion?.from) {
    approach = approaches.get(from) else continue
    if arrival(now, approach, shortest_trip) >= schedule.closing { continue }
    draft = Job { tag, cargo, from, to: from, fare: 0, due: now }
    var load = Pile.new()
    load.strap(draft, :top)
    trips = distances(town, load, from)
    destinations = addresses.filter(to => {
      trips.get(to) is some(trip)
        and shortest_trip <= trip <= longest_trip
        and arrival(now, approach, trip) < schedule.closing
    })

    to = by_preference(edit rng, destinations, companion?.to).first() else continue
    due = arrival(now, approach, trips[to]) + rng.between(least_slack, most_slack)
    fare = cargo.base_fare + trips[to] / 3
    return Job { ..draft, to, fare, due: min(due.round_up(10), schedule.closing) }
  }

  none
}

// Shuffles the addresses, and then puts those in the neighborhood of `near` first.
fn by_preference(edit rng: Rng, take addresses: List<Spot>, near: Spot?) -> List<Spot> {
  rng.shuffle(edit addresses)
  if near is some(center) {
    addresses.sort_by(address => address.blocks_to(center) / neighborhood)
  }

  addresses
}

// The rider may have to turn back at the start of each leg.
fn arrival(now: Int, approach: Int, trip: Int) -> Int {
  now + (approach + trip) * schedule.per_square + 2 * schedule.turning_back
}

// Each day begins with a sofa, and more turn up often.
fn choose_cargo(edit rng: Rng, situation: Situation) -> Cargo? {
  unused = Cargo.all.filter(cargo => not situation.open.any(other => other.cargo == cargo))
  if unused.has(:sofa) and (situation.now == schedule.opening or rng.chance(sofa_chance)) {
    return :sofa
  }

  rng.choice(unused)
}

// The fewest squares to each spot that a steady load can reach.
fn distances(town: City, load: Pile, from: Spot) -> Map<Spot, Int> {
  var found = Map.of_pairs([(from, 0)]), pending = Deque<Spot>()
  pending.push_back(from)
  while pending.pop_front() is some(spot) {
    for direction in Direction.all {
      next = spot.next(direction)
      if not found.has(next) and handling.obstacle(load, town.at(next)) is none {
        found[next] = found[spot] + 1
        pending.push_back(next)
      }
    }
  }

  found
}
