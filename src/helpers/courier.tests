// A robot that plays whole days by the player's own commands. It knows the whole map.
import ../app { App }
import ../city { City }
import ../grid { Direction, Spot }
import ../handling
import ../job { Job }
import ../pile { Pile, Side }

// The queue at a bridge takes as long as riding this many squares.
const squares_per_queue = 4

// The shortest moves to each spot that can be reached without a spill, counting the queues.
pub fn routes(town: City, load: Pile, from: Spot, facing: Direction) -> Map<Spot, List<Direction>> {
  var found = Map<Spot, List<Direction>>(), seen = Set<(Spot, Direction)>()
  var pending = Deque<(Spot, Direction, List<Direction>, Int)>()
  pending.push_back((from, facing, [], 0))
  while pending.pop_front() is some((spot, heading, moves, queue)) {
    if queue > 0 {
      pending.push_back((spot, heading, moves, queue - 1))
      continue
    }

    if not found.has(spot) { found[spot] = moves }
    for direction in Direction.all {
      next = spot.next(direction)
      if town.at(next).is_road()
          and not seen.has((next, direction))
          and handling.judge(load, town.at(spot), heading.turn_to(direction), town.at(next))
            is :clear {
        seen.add((next, direction))
        pending.push_back((next, direction, moves + [direction], queue_at(town, next)))
      }
    }
  }

  found
}

fn queue_at(town: City, spot: Spot) -> Int {
  if town.at(spot) is :bridge(_) { squares_per_queue } else { 0 }
}

// How many squares' worth of riding and queuing the moves are, from where the bike is.
fn length(game: App, moves: [Direction]) -> Int {
  var spot = game.day.spot, total = 0
  for move in moves {
    spot = spot.next(move)
    total += 1 + queue_at(game.day.city, spot)
  }

  total
}

pub fn routes_with(game: App, load: Pile) -> Map<Spot, List<Direction>> {
  routes(game.day.city, load, game.day.spot, game.day.heading)
}

pub fn ride_to(edit game: App, goal: Spot) {
  moves = routes_with(game, game.day.load).get(goal) else panic("there's a way there")
  for direction in moves { game.handle(:arrow(direction)) }
  expect game.day.spot == goal or game.phase() is :evening
}

pub table arrow_for(side: Side) -> Direction {
  :left  => :west
  :top   => :north
  :right => :east
}

pub fn strap(edit game: App, side: Side) {
  game.handle(:arrow(arrow_for(side)))
  game.handle(:act)
}

pub fn give_up_next(edit game: App) {
  game.handle(:leave)
  if game.question is not none { game.handle(:yes) }
}

// Roughly how many squares' worth of riding and digging are left with the next item on that side.
// It's none if some address couldn't be reached.
fn effort(game: App, side: Side) -> Int? {
  load = game.day.load_with(side)
  if handling.obstacle(load, game.day.city.at(game.day.spot)) is not none { return none }
  ways = routes_with(game, load)
  var total = 0
  for index, item in load.items {
    trip = length(game, try ways.get(item.job.to))
    for above in load.burying(index) {
      if length(game, try ways.get(above.job.to)) > trip { total += 5 }
    }

    total += trip
  }

  total
}

// Plays until the evening, always heading for the nearest door. It has at most `capacity` jobs
// aboard, and only adds one that's going its way.
pub fn work_all_day(edit game: App, capacity: Int) {
  var declined = List<Job>()
  while game.phase() is not :evening {
    if game.phase() is :packing {
      best = Side.all
        .filter_map(side => effort(game, side).map(cost => (cost, side)))
        .min_by(pair => pair.0)
      if best is some((_, side)) {
        strap(edit game, side)
      } else {
        declined.push(game.day.ground[0].job)
        give_up_next(edit game)
      }
    } else {
      visit_nearest_door(edit game, capacity, declined)
      if game.notice is some(:delivered(_, _)) { declined.clear() }
    }
  }
}

fn visit_nearest_door(edit game: App, capacity: Int, declined: [Job]) {
  aboard = game.day.load.jobs()
  ways = routes_with(game, game.day.load)
  pickups = game.day.offers.filter(offer => {
    is_on_the_way = ways.get(offer.from) is some(way)
      and length(game, way) <= 8
      and aboard.all(each => each.to.blocks_to(offer.to) <= 8)
    aboard.size < capacity and not declined.has(offer) and (aboard.is_empty() or is_on_the_way)
  })

  doors = aboard.map(each => each.to) + pickups.map(each => each.from)
  if doors.filter(door => ways.has(door)).min_by(door => length(game, ways[door])) is some(door) {
    ride_to(edit game, door)
    game.handle(:act)
  } else if aboard.is_empty() {
    panic("an empty bike can reach every offer, and take it")
  } else {
    game.handle(:lift)
    if game.phase() is :packing and Side.all.all(side => effort(game, side) is none) {
      give_up_next(edit game)
    }
  }
}
