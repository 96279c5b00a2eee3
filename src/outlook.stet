// What the rider can work out from the map: the way to each job, and when it would be delivered.
// The proofs that those hold in the real city are in src/proofs/outlook.stet.
import ./chart { Chart }
import ./city { City }
import ./day { Day }
import ./grid { Direction, Spot }
import ./handling
import ./job { Job }
import ./pile { Pile }
import ./schedule
import ./ways { Pose, Way, leads, riding_time }

part proofs/outlook

// When a job would be delivered if the rider went for it now. It can't pay if it would be withdrawn
// first, or the day would end.
pub data Estimate { minute: Int, is_sure: Bool, can_pay: Bool }

pub type Forecast = at(Estimate) | no_way

// **No peeking.** This has the best city that the chart allows, and not the real one.
pub type Outlook {
  hoped: City,
  chart: Chart,
  load: Pile,
  bike: Pose,
  clock: Int,
  offers: List<Job>,
}

// `load` is what's on the bike, or is about to be.
pub fn Outlook.new(today: Day, load: Pile) -> Outlook {
  Outlook {
    hoped: today.chart.best_case(today.city),
    chart: today.chart,
    load,
    bike: Pose { spot: today.spot, heading: today.heading },
    clock: today.clock,
    offers: today.offers,
  }
}

// Cargo on the ground can't be ridden to, and nor can any job with a load that would be refused.
fn Outlook.covers(self, job: Job) -> Bool {
  handling.obstacle(@load, @hoped.at(@bike.spot)) is none
    and (@offers.has(job) or @load.jobs().has(job))
}

// A job's own door while it waits, and then its address.
fn Outlook.next_door(self, job: Job) -> Spot {
  if @load.jobs().has(job) { job.to } else { job.from }
}

pub fn Outlook.way_for(self, job: Job) -> Way? {
  claim if result is some(way) {
    ways.is_way(way, @hoped, @chart, @load, @bike, @next_door(job))
  }

  claim if @covers(job) {
    ways.is_unbeaten(result, @hoped, @load, @bike, @next_door(job))
  }

  if not @covers(job) { return none }
  if @load.jobs().has(job) { return @quickest_to(job.to) }
  if @trip_for(job) is some(trip) { return trip.there }

  // A waiting job has no trip if there's no way on from its door. Its row then says "no way", but
  // the rider may still be able to ride to the door, and that takes a search of its own.
  @quickest_to(job.from)
}

fn Outlook.quickest_to(self, door: Spot) -> Way? {
  ways.quickest(@hoped, @chart, @load, @bike, door)
}

pub fn Outlook.forecast(self, job: Job) -> Forecast? {
  claim (result is none) == not @covers(job)

  if not @covers(job) { return none }
  estimate = match @load.jobs().find(job) {
    some(index) => @estimate_aboard(job, index)
    none => @estimate_waiting(job)
  }

  if estimate is some(known) { :at(known) } else { :no_way }
}

// The way to its address, plus the digging. `index` is the job's position in the load.
fn Outlook.estimate_aboard(self, job: Job, index: Size) -> Estimate? {
  way = try @way_for(job)
  arrival = @clock + way.minutes
  digging = schedule.per_item_lifted * @load.burying(index).size
  Estimate {
    minute: arrival + digging,
    is_sure: way.is_mapped,
    can_pay: arrival < schedule.closing,
  }
}

// The way to its door, plus the way on.
fn Outlook.estimate_waiting(self, job: Job) -> Estimate? {
  trip = try @trip_for(job)
  arrival = @clock + trip.minutes()
  Estimate {
    minute: arrival,
    // There's no knowing how the rider would pack it along with other cargo.
    is_sure: trip.there.is_mapped and trip.onward.is_mapped and @load.items.is_empty(),
    can_pay: @clock + trip.there.minutes <= job.due and arrival < schedule.closing,
  }
}

// The way to a waiting job's door, and the way on from there with that cargo alone on top.
data Trip { there: Way, onward: Way }

fn Trip.minutes(self) -> Int { @there.minutes + @onward.minutes }

// Of the quickest ways to the door, this takes one that makes the whole trip quickest. Among those,
// a mapped way there counts for more than a mapped way on, since g can ride it.
fn Outlook.trip_for(self, job: Job) -> Trip? {
  claim if result is some(trip) { @is_trip(trip, job) }
  claim every there: [Direction] {
    every onward: [Direction] {
      if @delivers(job, there, onward) {
        result is some(trip)
          and trip.there.minutes + trip.onward.minutes <= @time_of(job, there, onward)
      }
    }
  }

  approaches = ways.all_quickest(@hoped, @chart, @load, @bike, job.from)
  var trips = List<Trip>()
  for done, there in approaches {
    invariant every trip in trips { @is_trip(trip, job) }
    invariant every way in approaches[..done] {
      every onward: [Direction] {
        if @delivers(job, way.moves, onward) {
          any trip in trips {
            trip.there.minutes + trip.onward.minutes <= @time_of(job, way.moves, onward)
          }
        }
      }
    }

    door = Pose { spot: job.from, heading: there.last_heading() }
    onward = ways.quickest(@hoped, @chart, alone_on_top(job), door, job.to) else continue
    trips.push(Trip { there, onward })
  }

  // Slower ways to the door needn't be tried.
  prove every way in approaches {
    every there: [Direction] {
      every onward: [Direction] {
        if @delivers(job, there, onward) and way.minutes < riding_time(@hoped, @bike, there) {
          @delivers(job, way.moves, onward)
            and @time_of(job, way.moves, onward) <= @time_of(job, there, onward)
        }
      }
    }
  } by {
    spec alone = alone_on_top(job)
    ways.detours_never_pay(@hoped, @load, @bike, way.moves, there, job.from, alone, onward, job.to)
  }

  trips.min_by(trip => {
    (trip.minutes(), trip.there.unmapped_squares(@chart), trip.onward.unmapped_squares(@chart))
  })
}

spec fn Outlook.is_trip(self, trip: Trip, job: Job) -> Bool {
  door = at_door(job, @bike, trip.there.moves)
  ways.is_way(trip.there, @hoped, @chart, @load, @bike, job.from)
    and ways.is_unbeaten(trip.there, @hoped, @load, @bike, job.from)
    and ways.is_way(trip.onward, @hoped, @chart, alone_on_top(job), door, job.to)
}

// Whether the first moves fetch a waiting job, and the others take it on to its address.
spec fn Outlook.delivers(self, job: Job, there: [Direction], onward: [Direction]) -> Bool {
  leads(@hoped, @load, @bike, there, job.from)
    and leads(@hoped, alone_on_top(job), at_door(job, @bike, there), onward, job.to)
}

spec fn Outlook.time_of(self, job: Job, there: [Direction], onward: [Direction]) -> Int {
  riding_time(@hoped, @bike, there) + riding_time(@hoped, at_door(job, @bike, there), onward)
}

// The bike at a waiting job's door, after those moves have taken it there.
spec fn at_door(job: Job, from: Pose, moves: [Direction]) -> Pose {
  Pose { spot: job.from, heading: ways.heading_after(from, moves) }
}

fn alone_on_top(job: Job) -> Pile {
  claim result.items is [item] and item.job == job and item.side is :top
  claim pile.moment(result.items) == 0

  var load = Pile.new()
  load.strap(job, :top)
  load
}

pub spec fn bike_in(today: Day) -> Pose { Pose { spot: today.spot, heading: today.heading } }

// A door counts as mapped, so a time would be wrong if one could hide a bridge, or pass for one.
pub spec fn has_doors_off_canal(town: City, job: Job) -> Bool {
  every spot: Spot {
    if town.at(spot) is :canal | :bridge(_) { spot.x != job.from.x and spot.x != job.to.x }
  }
}
