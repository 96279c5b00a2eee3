// A robot that weighs fares against time. It knows the whole map, but not the jobs to come.
import ./app { App }
import ./city { City }
import ./day { Day }
import ./grid { Direction, Spot }
import ./handling
import ./helpers/courier
import ./pile { Side }
import ./schedule

// How many plans are kept at each step of the search, and how many doors one may call at.
const plans_kept = 48
const most_calls = 6

// A stop at a door, to pick up on that side or else to deliver.
data Call { door: Spot, side: Side? }

// `outcome` is the day as it would be after the calls, if nobody phoned in the meantime.
data Plan { calls: List<Call>, outcome: Day }

// It's none if the day ends on the way, the offer lapses or the cargo doesn't fit.
fn after_call(take today: Day, way: [Direction], side: Side?) -> Day? {
  for direction in way { _ = today.ride(direction) }
  if today.clock >= schedule.closing { return none }
  if side is some(chosen) {
    _ = try today.offer_here()
    today.pick_up()
    today.strap(chosen) catch _ { return none }
  } else {
    _ = today.deliver()
    while today.ground.first() is some(loose) {
      today.strap(loose.side) catch _ { return none }
    }
  }

  today
}

// Each plan that has one more call.
fn extensions(plan: Plan, capacity: Int) -> List<Plan> {
  today = plan.outcome
  var calls = today.load.jobs().map(each => Call { door: each.to, side: none })
  if today.load.items.size < capacity {
    for offer in today.offers {
      for side in Side.all { calls.push(Call { door: offer.from, side }) }
    }
  }

  ways = courier.routes(today.city, today.load, today.spot, today.heading)
  calls.filter_map(call => {
    outcome = try after_call(today, try ways.get(call.door), call.side)
    Plan { calls: plan.calls + [call], outcome }
  })
}

// Dollars a minute since `start`. Each job that's aboard is supposed to pay after a direct ride and
// one lift, and one queue serves all that have to cross the canal.
fn rate(start: Day, end: Day) -> F64 {
  if handling.balance(end.load.lean()) is :toppling { return 0.0 }
  aboard = end.load.jobs()
  fares = end.earnings() - start.earnings() + aboard.sum(each => each.fare_at(end.clock))
  squares = aboard.map(each => end.spot.blocks_to(each.to)).max() else 0
  must_cross = aboard.any(each => is_canal_between(end.city, end.spot, each.to))
  queue = if must_cross { schedule.per_bridge } else { 0 }
  to_come = schedule.per_square * squares + queue + schedule.per_item_lifted * aboard.size
  F64(fares) / F64(end.clock - start.clock + to_come)
}

fn is_canal_between(town: City, one: Spot, other: Spot) -> Bool {
  for x in min(one.x, other.x)..max(one.x, other.x) {
    if town.at(Spot { x, y: 0 }) is :canal { return true }
  }

  false
}

// The best that's found of the plans that end with an empty bike.
fn best_plan(start: Day, capacity: Int) -> Plan? {
  var plans: List<Plan> = [Plan { calls: [], outcome: start }], finished = List<Plan>()
  for _ in 0..most_calls {
    plans = plans.flat_map(plan => extensions(plan, capacity))
    plans.sort_by(plan => -rate(start, plan.outcome))
    finished.append(plans.filter(plan => plan.outcome.load.items.is_empty()))
    plans.truncate(plans_kept)
  }

  copy finished.max_by(plan => rate(start, plan.outcome))
}

// Plays a day by the player's own commands, with at most `capacity` jobs aboard.
fn earnings_in(seed: u32, capacity: Int) -> Int {
  var game = App.new(seed)
  while best_plan(game.day, capacity) is some(plan) {
    for call in plan.calls {
      courier.ride_to(edit game, call.door)
      game.handle(:act)
      while game.phase() is :packing { courier.strap(edit game, call.side else game.side()) }
    }

    expect game.day.earnings() == plan.outcome.earnings()
  }

  game.day.earnings()
}

test "a rider who plans earns a quarter more by combining jobs than by choosing single ones" {
  set_time_limit(120s)
  var single = 0, combined = 0
  for seed in 0..8 {
    single += earnings_in(u32(seed), 1)
    combined += earnings_in(u32(seed), 3)
  }

  // Taking one near, well-paid job at a time makes about $193 a day, so this is no weak rival.
  expect single >= 8 * 190 and 4 * combined >= 5 * single
}
