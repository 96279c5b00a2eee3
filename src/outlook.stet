// What the rider can work out from the map: the way to each job, and when it would be delivered.
import ./chart { Chart }
import ./city { City }
import ./day { Day }
import ./grid { Direction, Spot }
import ./handling
import ./job { Job }
import ./pile { Pile }
import ./schedule
import ./ways { Pose, Way, leads, riding_time }

// When a job would be delivered if the rider went for it now. It can't pay if it would be withdrawn
// first, or the day would end.
pub data Estimate { minute: Int, is_sure: Bool, can_pay: Bool }

pub type Forecast = at(Estimate) | no_way

// **No peeking.** This has the best city that the chart allows, and not the real one.
pub type Outlook {
  hoped: City,
  chart: Chart,
  load: Pile,
  bike: Pose,
  clock: Int,
  offers: List<Job>,
}

// `load` is what's on the bike, or is about to be.
pub fn Outlook.new(today: Day, load: Pile) -> Outlook {
  Outlook {
    hoped: today.chart.best_case(today.city),
    chart: today.chart,
    load,
    bike: Pose { spot: today.spot, heading: today.heading },
    clock: today.clock,
    offers: today.offers,
  }
}

// Cargo on the ground can't be ridden to, and nor can any job with a load that would be refused.
fn Outlook.covers(self, job: Job) -> Bool {
  handling.obstacle(@load, @hoped.at(@bike.spot)) is none
    and (@offers.has(job) or @load.jobs().has(job))
}

// A job's own door while it waits, and then its address.
fn Outlook.next_door(self, job: Job) -> Spot {
  if @load.jobs().has(job) { job.to } else { job.from }
}

pub fn Outlook.way_for(self, job: Job) -> Way? {
  claim if result is some(way) {
    ways.is_way(way, @hoped, @chart, @load, @bike, @next_door(job))
  }

  claim if @covers(job) {
    ways.is_unbeaten(result, @hoped, @load, @bike, @next_door(job))
  }

  if not @covers(job) { return none }
  if @load.jobs().has(job) { return @quickest_to(job.to) }
  if @trip_for(job) is some(trip) { return trip.there }

  // A waiting job has no trip if there's no way on from its door. Its row then says "no way", but
  // the rider may still be able to ride to the door, and that takes a search of its own.
  @quickest_to(job.from)
}

fn Outlook.quickest_to(self, door: Spot) -> Way? {
  ways.quickest(@hoped, @chart, @load, @bike, door)
}

pub fn Outlook.forecast(self, job: Job) -> Forecast? {
  claim (result is none) == not @covers(job)

  if not @covers(job) { return none }
  estimate = match @load.jobs().find(job) {
    some(index) => @estimate_aboard(job, index)
    none => @estimate_waiting(job)
  }

  if estimate is some(known) { :at(known) } else { :no_way }
}

// The way to its address, plus the digging. `index` is the job's position in the load.
fn Outlook.estimate_aboard(self, job: Job, index: Size) -> Estimate? {
  way = try @way_for(job)
  arrival = @clock + way.minutes
  digging = schedule.per_item_lifted * @load.burying(index).size
  Estimate {
    minute: arrival + digging,
    is_sure: way.is_mapped,
    can_pay: arrival < schedule.closing,
  }
}

// The way to its door, plus the way on.
fn Outlook.estimate_waiting(self, job: Job) -> Estimate? {
  trip = try @trip_for(job)
  arrival = @clock + trip.minutes()
  Estimate {
    minute: arrival,
    // There's no knowing how the rider would pack it along with other cargo.
    is_sure: trip.there.is_mapped and trip.onward.is_mapped and @load.items.is_empty(),
    can_pay: @clock + trip.there.minutes <= job.due and arrival < schedule.closing,
  }
}

// The way to a waiting job's door, and the way on from there with that cargo alone on top.
data Trip { there: Way, onward: Way }

fn Trip.minutes(self) -> Int { @there.minutes + @onward.minutes }

// Of the quickest ways to the door, this takes one that makes the whole trip quickest. Among those,
// a mapped way there counts for more than a mapped way on, since g can ride it.
fn Outlook.trip_for(self, job: Job) -> Trip? {
  claim if result is some(trip) { @is_trip(trip, job) }
  claim every there: [Direction] {
    every onward: [Direction] {
      if @delivers(job, there, onward) {
        result is some(trip)
          and trip.there.minutes + trip.onward.minutes <= @time_of(job, there, onward)
      }
    }
  }

  approaches = ways.all_quickest(@hoped, @chart, @load, @bike, job.from)
  var trips = List<Trip>()
  for done, there in approaches {
    invariant every trip in trips { @is_trip(trip, job) }
    invariant every way in approaches[..done] {
      every onward: [Direction] {
        if @delivers(job, way.moves, onward) {
          any trip in trips {
            trip.there.minutes + trip.onward.minutes <= @time_of(job, way.moves, onward)
          }
        }
      }
    }

    door = Pose { spot: job.from, heading: there.last_heading() }
    onward = ways.quickest(@hoped, @chart, alone_on_top(job), door, job.to) else continue
    trips.push(Trip { there, onward })
  }

  // Slower ways to the door needn't be tried.
  prove every way in approaches {
    every there: [Direction] {
      every onward: [Direction] {
        if @delivers(job, there, onward) and way.minutes < riding_time(@hoped, @bike, there) {
          @delivers(job, way.moves, onward)
            and @time_of(job, way.moves, onward) <= @time_of(job, there, onward)
        }
      }
    }
  } by {
    spec alone = alone_on_top(job)
    ways.detours_never_pay(@hoped, @load, @bike, way.moves, there, job.from, alone, onward, job.to)
  }

  trips.min_by(trip => {
    (trip.minutes(), trip.there.unmapped_squares(@chart), trip.onward.unmapped_squares(@chart))
  })
}

spec fn Outlook.is_trip(self, trip: Trip, job: Job) -> Bool {
  door = at_door(job, @bike, trip.there.moves)
  ways.is_way(trip.there, @hoped, @chart, @load, @bike, job.from)
    and ways.is_unbeaten(trip.there, @hoped, @load, @bike, job.from)
    and ways.is_way(trip.onward, @hoped, @chart, alone_on_top(job), door, job.to)
}

// Whether the first moves fetch a waiting job, and the others take it on to its address.
spec fn Outlook.delivers(self, job: Job, there: [Direction], onward: [Direction]) -> Bool {
  leads(@hoped, @load, @bike, there, job.from)
    and leads(@hoped, alone_on_top(job), at_door(job, @bike, there), onward, job.to)
}

spec fn Outlook.time_of(self, job: Job, there: [Direction], onward: [Direction]) -> Int {
  riding_time(@hoped, @bike, there) + riding_time(@hoped, at_door(job, @bike, there), onward)
}

// The bike at a waiting job's door, after those moves have taken it there.
spec fn at_door(job: Job, from: Pose, moves: [Direction]) -> Pose {
  Pose { spot: job.from, heading: ways.heading_after(from, moves) }
}

fn alone_on_top(job: Job) -> Pile {
  claim result.items is [item] and item.job == job and item.side is :top
  claim pile.moment(result.items) == 0

  var load = Pile.new()
  load.strap(job, :top)
  load
}

// A proof's lists can be longer than any that code could hold, which is what `every` ranges over.
const longest_list = 1 << 48

pub spec fn bike_in(today: Day) -> Pose { Pose { spot: today.spot, heading: today.heading } }

// When the moves would end, in the real city.
spec fn arrival_by(today: Day, moves: [Direction]) -> Int {
  today.clock + riding_time(today.city, bike_in(today), moves)
}

spec fn has_no_road_on_edge(town: City) -> Bool {
  every spot: Spot {
    if town.at(spot).is_road() { 1 <= spot.x <= 23 and 1 <= spot.y <= 13 }
  }
}

spec fn has_straight_canal(town: City) -> Bool {
  every water: Spot {
    every road: Spot {
      if town.at(water) is :canal and road.x == water.x and town.at(road).is_road() {
        town.at(road) is :bridge(_)
      }
    }
  }
}

// A door counts as mapped, so a time would be wrong if one could hide a bridge, or pass for one.
pub spec fn has_doors_off_canal(town: City, job: Job) -> Bool {
  every spot: Spot {
    if town.at(spot) is :canal | :bridge(_) { spot.x != job.from.x and spot.x != job.to.x }
  }
}

// **Bridges.** A mapped way counts just the bridges that it really crosses.
pub proof fn mapped_ways_take_their_time(today: Day, load: Pile, job: Job) {
  spec prospects = Outlook.new(today, load)
  claim if has_doors_off_canal(today.city, job)
      and prospects.way_for(job) is some(way)
      and way.is_mapped {
    way.minutes == riding_time(today.city, bike_in(today), way.moves)
  }

  if has_doors_off_canal(today.city, job) and prospects.way_for(job) is some(way) {
    ways.takes_as_long_in_charted(
      prospects.hoped,
      today.city,
      today.chart,
      load,
      way.start,
      way.moves,
      prospects.next_door(job),
    )
  }
}

// **True times.** A time without a question mark is that of a way in the real city, plus digging.
pub proof fn mapped_times_are_exact(today: Day, load: Pile, job: Job) {
  require today.chart.has(today.spot), today.city.at(job.to) is :avenue | :lane
  require has_doors_off_canal(today.city, job)

  spec prospects = Outlook.new(today, load)
  claim if load.jobs().find(job) is some(index)
      and prospects.forecast(job) is some(:at(Estimate { minute, is_sure: true, can_pay })) {
    prospects.way_for(job) is some(way)
      and way.is_mapped
      and leads(today.city, load, bike_in(today), way.moves, job.to)
      and minute == arrival_by(today, way.moves) + 10 * load.burying(index).size
      and can_pay == (arrival_by(today, way.moves) < 18 * 60)
  }

  mapped_ways_take_their_time(today, load, job)
  if prospects.way_for(job) is some(way) {
    ways.leads_in_charted(
      prospects.hoped, today.city, today.chart, load, way.start, way.moves, job.to,
    )
  }
}

// **True promises.** A waiting job's time without a question mark is that of one ride in the real
// city: by the drawn way to its door, and on from there as the bike then faces. The way on is for
// the load that the rider would really have, with that cargo strapped on top.
pub proof fn sure_pickups_are_exact(today: Day, load: Pile, job: Job) {
  require today.chart.has(today.spot), has_doors_off_canal(today.city, job)
  require today.city.at(job.from) is :avenue | :lane, today.city.at(job.to) is :avenue | :lane

  spec prospects = Outlook.new(today, load)
  claim if not load.jobs().has(job)
      and prospects.forecast(job) is some(:at(Estimate { minute, is_sure: true, can_pay })) {
    load.items.is_empty()
      and prospects.way_for(job) is some(way)
      and way.is_mapped
      and leads(today.city, load, bike_in(today), way.moves, job.from)
      and can_pay == (arrival_by(today, way.moves) <= job.due and minute < 18 * 60)
      and any onward: [Direction] {
        leads(
          today.city,
          alone_on_top(job),
          at_door(job, bike_in(today), way.moves),
          onward,
          job.to,
        )
          and minute
            == arrival_by(today, way.moves)
              + riding_time(today.city, at_door(job, bike_in(today), way.moves), onward)
      }
  }

  if not load.jobs().has(job) and prospects.trip_for(job) is some(trip) {
    (hoped, town, chart) = (prospects.hoped, today.city, today.chart)
    (there, onward, alone) = (trip.there, trip.onward, alone_on_top(job))
    ways.leads_in_charted(hoped, town, chart, load, there.start, there.moves, job.from)
    ways.takes_as_long_in_charted(hoped, town, chart, load, there.start, there.moves, job.from)
    ways.leads_in_charted(hoped, town, chart, alone, onward.start, onward.moves, job.to)
    ways.takes_as_long_in_charted(hoped, town, chart, alone, onward.start, onward.moves, job.to)
  }
}

// **True times.** If any moves really take the load to an address, its row has a time, and they
// don't beat it. **No false $0.** If they get there before closing, the row keeps its fare.
pub proof fn deliveries_cant_be_beaten(today: Day, load: Pile, job: Job, moves: [Direction]) {
  require has_no_road_on_edge(today.city), has_straight_canal(today.city)
  require handling.fits(load, today.city.at(today.spot))
  require leads(today.city, load, bike_in(today), moves, job.to), moves.size <= longest_list

  spec prospects = Outlook.new(today, load)
  claim if load.jobs().find(job) is some(index) and prospects.forecast(job) returns shown {
    shown is some(:at(Estimate { minute, can_pay, .. }))
      and minute <= arrival_by(today, moves) + 10 * load.burying(index).size
      and (can_pay or arrival_by(today, moves) >= 18 * 60)
  }

  hopes_for_the_best(today, load)
  ways.leads_in_more_open(today.city, prospects.hoped, load, bike_in(today), moves, job.to)
}

// **True times.** The same goes for a waiting job, by any way to its door and any way on with that
// cargo alone on top.
pub proof fn pickups_cant_be_beaten(
  today: Day,
  load: Pile,
  job: Job,
  there: [Direction],
  onward: [Direction],
) {
  require has_no_road_on_edge(today.city), has_straight_canal(today.city)
  require handling.fits(load, today.city.at(today.spot))
  require today.offers.has(job), not load.jobs().has(job), today.city.at(job.from).is_road()
  require there.size <= longest_list, onward.size <= longest_list
  require leads(today.city, load, bike_in(today), there, job.from)
  require leads(today.city, alone_on_top(job), at_door(job, bike_in(today), there), onward, job.to)

  spec prospects = Outlook.new(today, load)
  spec door = at_door(job, bike_in(today), there)
  spec delivered = arrival_by(today, there) + riding_time(today.city, door, onward)
  claim if prospects.forecast(job) returns shown {
    shown is some(:at(Estimate { minute, can_pay, .. }))
      and minute <= delivered
      and (can_pay or arrival_by(today, there) > job.due or delivered >= 18 * 60)
  }

  hopes_for_the_best(today, load)
  ways.leads_in_more_open(today.city, prospects.hoped, load, bike_in(today), there, job.from)
  ways.leads_in_more_open(today.city, prospects.hoped, alone_on_top(job), door, onward, job.to)
}

proof fn hopes_for_the_best(today: Day, load: Pile) {
  require has_no_road_on_edge(today.city), has_straight_canal(today.city)

  claim ways.is_as_open(Outlook.new(today, load).hoped, today.city)
}

// **No peeking.** Two days that differ only under the fog have the same outlook.
pub proof fn fog_hides_all(one: Day, other: Day, load: Pile) {
  require identical(one.chart, other.chart), bike_in(one) == bike_in(other)
  require one.clock == other.clock, one.offers == other.offers
  require every spot: Spot {
    if one.chart.has(spot) { one.city.at(spot) == other.city.at(spot) }
  }

  claim identical(Outlook.new(one, load), Outlook.new(other, load))
}
