// The proofs that ways and times hold in the real city, and not just in the one that's hoped for.
// The lemmas that they call are in src/proofs/ways.stet.
// - **True times** and **No false $0.** A time with no question mark is exact, by
//   `mapped_times_are_exact` for cargo aboard and `sure_pickups_are_exact` for a waiting job. No
//   time can be beaten, by `deliveries_cant_be_beaten` and `pickups_cant_be_beaten`.
// - **Bridges**, by `mapped_ways_take_their_time`.
// - **No peeking**, by `fog_hides_all`.
part of outlook

// A proof's lists can be longer than any that code could hold, which is what `every` ranges over.
const longest_list = 1 << 48

// When the moves would end, in the real city.
spec fn arrival_by(today: Day, moves: [Direction]) -> Int {
  today.clock + riding_time(today.city, bike_in(today), moves)
}

spec fn has_no_road_on_edge(town: City) -> Bool {
  every spot: Spot {
    if town.at(spot).is_road() { 1 <= spot.x <= 23 and 1 <= spot.y <= 13 }
  }
}

spec fn has_straight_canal(town: City) -> Bool {
  every water: Spot {
    every road: Spot {
      if town.at(water) is :canal and road.x == water.x and town.at(road).is_road() {
        town.at(road) is :bridge(_)
      }
    }
  }
}

// **Bridges.** A mapped way counts just the bridges that it really crosses.
pub proof fn mapped_ways_take_their_time(today: Day, load: Pile, job: Job) {
  spec prospects = Outlook.new(today, load)
  claim if has_doors_off_canal(today.city, job)
      and prospects.way_for(job) is some(way)
      and way.is_mapped {
    way.minutes == riding_time(today.city, bike_in(today), way.moves)
  }

  if has_doors_off_canal(today.city, job) and prospects.way_for(job) is some(way) {
    ways.takes_as_long_in_charted(
      prospects.hoped,
      today.city,
      today.chart,
      load,
      way.start,
      way.moves,
      prospects.next_door(job),
    )
  }
}

// **True times.** For cargo aboard, a time without a question mark is that of a way in the real
// city, plus digging. **No false $0.** It can pay just when that way ends before closing.
pub proof fn mapped_times_are_exact(today: Day, load: Pile, job: Job) {
  require today.chart.has(today.spot), today.city.at(job.to) is :avenue | :lane
  require has_doors_off_canal(today.city, job)

  spec prospects = Outlook.new(today, load)
  claim if load.jobs().find(job) is some(index)
      and prospects.forecast(job) is some(:at(Estimate { minute, is_sure: true, can_pay })) {
    prospects.way_for(job) is some(way)
      and way.is_mapped
      and leads(today.city, load, bike_in(today), way.moves, job.to)
      and minute == arrival_by(today, way.moves) + 10 * load.burying(index).size
      and can_pay == (arrival_by(today, way.moves) < 18 * 60)
  }

  mapped_ways_take_their_time(today, load, job)
  if prospects.way_for(job) is some(way) {
    ways.leads_in_charted(
      prospects.hoped, today.city, today.chart, load, way.start, way.moves, job.to,
    )
  }
}

// **True times.** A waiting job's time without a question mark is that of one ride in the real
// city: by the drawn way to its door, and on from there as the bike then faces. The way on is for
// the load that the rider would really have, with that cargo strapped on top. **No false $0.** It
// can pay just when that ride reaches the door by the deadline, and the address before closing.
pub proof fn sure_pickups_are_exact(today: Day, load: Pile, job: Job) {
  require today.chart.has(today.spot), has_doors_off_canal(today.city, job)
  require today.city.at(job.from) is :avenue | :lane, today.city.at(job.to) is :avenue | :lane

  spec prospects = Outlook.new(today, load)
  claim if not load.jobs().has(job)
      and prospects.forecast(job) is some(:at(Estimate { minute, is_sure: true, can_pay })) {
    load.items.is_empty()
      and prospects.way_for(job) is some(way)
      and way.is_mapped
      and leads(today.city, load, bike_in(today), way.moves, job.from)
      and can_pay == (arrival_by(today, way.moves) <= job.due and minute < 18 * 60)
      and any onward: [Direction] {
        leads(
          today.city,
          alone_on_top(job),
          at_door(job, bike_in(today), way.moves),
          onward,
          job.to,
        )
          and minute
            == arrival_by(today, way.moves)
              + riding_time(today.city, at_door(job, bike_in(today), way.moves), onward)
      }
  }

  if not load.jobs().has(job) and prospects.trip_for(job) is some(trip) {
    (hoped, town, chart) = (prospects.hoped, today.city, today.chart)
    (there, onward, alone) = (trip.there, trip.onward, alone_on_top(job))
    ways.leads_in_charted(hoped, town, chart, load, there.start, there.moves, job.from)
    ways.takes_as_long_in_charted(hoped, town, chart, load, there.start, there.moves, job.from)
    ways.leads_in_charted(hoped, town, chart, alone, onward.start, onward.moves, job.to)
    ways.takes_as_long_in_charted(hoped, town, chart, alone, onward.start, onward.moves, job.to)
  }
}

// **True times.** If any moves really take the load to an address, its row has a time, and they
// don't beat it. **No false $0.** If they get there before closing, the row keeps its fare.
pub proof fn deliveries_cant_be_beaten(today: Day, load: Pile, job: Job, moves: [Direction]) {
  require has_no_road_on_edge(today.city), has_straight_canal(today.city)
  require handling.fits(load, today.city.at(today.spot))
  require leads(today.city, load, bike_in(today), moves, job.to), moves.size <= longest_list

  spec prospects = Outlook.new(today, load)
  claim if load.jobs().find(job) is some(index) and prospects.forecast(job) returns shown {
    shown is some(:at(Estimate { minute, can_pay, .. }))
      and minute <= arrival_by(today, moves) + 10 * load.burying(index).size
      and (can_pay or arrival_by(today, moves) >= 18 * 60)
  }

  hopes_for_the_best(today, load)
  ways.leads_in_more_open(today.city, prospects.hoped, load, bike_in(today), moves, job.to)
}

// **True times.** A waiting job's row has a time that no real ride beats, by any way to its door
// and any way on with that cargo alone on top. **No false $0.** If such a ride reaches the door by
// the deadline and the address before closing, the row keeps its fare.
pub proof fn pickups_cant_be_beaten(
  today: Day,
  load: Pile,
  job: Job,
  there: [Direction],
  onward: [Direction],
) {
  require has_no_road_on_edge(today.city), has_straight_canal(today.city)
  require handling.fits(load, today.city.at(today.spot))
  require today.offers.has(job), not load.jobs().has(job), today.city.at(job.from).is_road()
  require there.size <= longest_list, onward.size <= longest_list
  require leads(today.city, load, bike_in(today), there, job.from)
  require leads(today.city, alone_on_top(job), at_door(job, bike_in(today), there), onward, job.to)

  spec prospects = Outlook.new(today, load)
  spec door = at_door(job, bike_in(today), there)
  spec delivered = arrival_by(today, there) + riding_time(today.city, door, onward)
  claim if prospects.forecast(job) returns shown {
    shown is some(:at(Estimate { minute, can_pay, .. }))
      and minute <= delivered
      and (can_pay or arrival_by(today, there) > job.due or delivered >= 18 * 60)
  }

  hopes_for_the_best(today, load)
  ways.leads_in_more_open(today.city, prospects.hoped, load, bike_in(today), there, job.from)
  ways.leads_in_more_open(today.city, prospects.hoped, alone_on_top(job), door, onward, job.to)
}

// The city that's hoped for is at least as open as the real one.
proof fn hopes_for_the_best(today: Day, load: Pile) {
  require has_no_road_on_edge(today.city), has_straight_canal(today.city)

  claim ways.is_as_open(Outlook.new(today, load).hoped, today.city)
}

// **No peeking.** Two days that differ only under the fog have the same outlook.
pub proof fn fog_hides_all(one: Day, other: Day, load: Pile) {
  require identical(one.chart, other.chart), bike_in(one) == bike_in(other)
  require one.clock == other.clock, one.offers == other.offers
  require every spot: Spot {
    if one.chart.has(spot) { one.city.at(spot) == other.city.at(spot) }
  }

  claim identical(Outlook.new(one, load), Outlook.new(other, load))
}
