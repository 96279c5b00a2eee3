// One working day: where the bike is, what it carries, and what it has earned.
import ./chart { Chart }
import ./city { City }
import ./grid { Direction, Spot, right_of }
import ./handling { Verdict, fits }
import ./job { Job }
import ./pile { Item, Pile, Side }
import ./schedule

// A job's cargo that's standing by the bike, and the side to suggest for it.
pub data Loose { job: Job, side: Side }

pub data Delivery { job: Job, time: Int, paid: Size }

pub fn Delivery.is_late(self) -> Bool { @job.is_late_at(@time) }

pub type Day {
  pub readonly city: City,
  pub readonly chart: Chart,
  pub readonly spot: Spot,
  pub readonly heading: Direction = :north,
  // Minutes since midnight.
  pub readonly clock: Int = schedule.opening,
  pub readonly offers: List<Job> = [],
  // The first of these is the next to be strapped on. The bike stays put until there are none.
  pub readonly ground: List<Loose> = [],
  pub readonly load: Pile,
  pub readonly deliveries: List<Delivery> = [],
  // Jobs that ended without a fare.
  pub readonly lost: List<Job> = [],
  pub readonly spills: Size = 0,
}
  // **Fit.** The whole load fits the square that the bike is in.
  claim fits(@load, @city.at(@spot))

  // The bike gets nowhere but by riding, and turns only by riding or tipping.
  claim every pub method { @city == old @city }
  claim every pub method except [ride] { @spot == old @spot }
  claim every pub method except [ride, tip_over] { @heading == old @heading }

  // **Digging.** Nothing comes off while something rests on it, and nothing comes off for free.
  claim every pub method { pile.leaves_supports((old @load).items, @load.items) }
  claim every pub method except [strap, deliver, lift_newest, tip_over] { @load == old @load }

  // Only riding, lifting and spilling take time.
  claim every pub method except [ride, deliver, lift_newest, tip_over] { @clock == old @clock }

  // **Fares.** Every job that was posted is in exactly one place, and only delivering one pays.
  claim every pub method except [post] {
    every job: Job { times_held(self, job) == times_held(old self, job) }
  }
  claim every pub method except [deliver] { @deliveries == old @deliveries }
  claim every delivery in @deliveries { delivery.paid == fare_owed(delivery.job, delivery.time) }
  claim every pub method except [leave_loose, tip_over] { only_lapses(old self, self) }
  claim every pub method except [post, leave_loose] { @offers.all(each => (old @offers).has(each)) }
  claim every pub method except [tip_over] { @spills == old @spills }

// Whether each job that's newly lost was an offer that nobody picked up by its deadline.
pub spec fn only_lapses(before: Day, after: Day) -> Bool {
  every job in after.lost {
    before.lost.has(job) or (before.offers.has(job) and job.due < after.clock)
  }
}

// The same, except that fragile cargo may have been lost too.
pub spec fn only_breaks(before: Day, after: Day) -> Bool {
  every job in after.lost {
    before.lost.has(job)
      or (before.offers.has(job) and job.due < after.clock)
      or job.cargo.is_fragile
  }
}

// In full if it's on time, and half if it's late.
pub spec fn fare_owed(job: Job, time: Int) -> Int {
  if time <= job.due { job.fare } else { job.fare / 2 }
}

spec fn times_held(day: Day, job: Job) -> Int {
  day.offers.count(each => each == job)
    + day.ground.count(each => each.job == job)
    + pile.copies(day.load.items, job)
    + day.deliveries.count(each => each.job == job)
    + day.lost.count(each => each == job)
}

// `chart` is what the rider already knows of the city.
pub fn Day.new(take town: City, take chart: Chart, spot: Spot) -> Day {
  claim result.deliveries.is_empty() and result.spills == 0

  load = Pile.new()
  if handling.obstacle(load, town.at(spot)) is not none { panic("a day starts on a road") }
  chart.look_around(town, spot)
  Day { city: town, chart, spot, load }
}

pub fn Day.earnings(self) -> Int {
  // **Fares.** The score is what each delivery was owed when it was made, and nothing else.
  claim result == @deliveries.sum(each => fare_owed(each.job, each.time))

  @deliveries.sum(each => each.paid)
}

pub fn Day.has_work(self) -> Bool { @offers.size + @ground.size + @load.items.size > 0 }

// In the order of their letters.
pub fn Day.open_jobs(self) -> List<Job> {
  (@offers + @ground.map(each => each.job) + @load.jobs()).sorted_by(each => Int(each.tag))
}

pub fn Day.post(edit self, job: Job) {
  claim identical(self, Day { ..old self, offers: @offers }) and @offers == old @offers + [job]

  @offers.push(job)
}

// **Corners.** What counts is the square that the bike is in.
pub spec fn tips(day: Day, direction: Direction) -> Bool {
  handling.overturns(day.load, day.city.at(day.spot), day.heading, direction)
}

pub spec fn has_room(day: Day, direction: Direction) -> Bool {
  fits(day.load, day.city.at(day.spot.next(direction)))
}

// What would happen if the bike rode one square that way.
pub fn Day.verdict(self, direction: Direction) -> Verdict {
  claim (result is :blocked(_)) == not has_room(self, direction)
  claim (result is :tips) == (has_room(self, direction) and tips(self, direction))

  ahead = @city.at(@spot.next(direction))
  handling.judge(@load, @city.at(@spot), @heading.turn_to(direction), ahead)
}

// How long it would take to ride one square that way, if it's clear.
pub fn Day.minutes_to_ride(self, direction: Direction) -> Int {
  schedule.for_move(@heading.turn_to(direction), @city.at(@spot.next(direction)))
}

// Rides one square if the way is clear, and otherwise changes nothing.
pub fn Day.ride(edit self, direction: Direction) -> Verdict {
  require @ground.is_empty()

  claim result == (old self).verdict(direction) and @load == old @load
  claim (result is :blocked(_)) == not has_room(old self, direction)
  claim if result is :clear {
    @spot == (old @spot).next(direction) and @heading == direction
  } else {
    identical(self, old self)
  }

  // **Bridges.** Riding onto one takes just 8 more minutes, and any other move its usual time.
  spec usual = if right_of(right_of(direction)) == old @heading { 6 } else { 2 }
  claim if result is :clear {
    @clock == old @clock + usual + if @city.at(@spot) is :bridge(_) { 8 } else { 0 }
  }

  verdict = @verdict(direction)
  if verdict is not :clear { return verdict }
  minutes = @minutes_to_ride(direction)
  @spot = @spot.next(direction)
  @heading = direction
  @chart.look_around(@city, @spot)
  @pass_time(minutes)
  verdict
}

// A customer who's still waiting when the job falls due finds someone else.
fn Day.pass_time(edit self, minutes: Int) {
  claim identical(self, Day { ..old self, clock: @clock, offers: @offers, lost: @lost })
  claim @clock == old @clock + minutes
  claim only_lapses(old self, self) and every offer in @offers { @clock <= offer.due }
  claim @offers.all(each => (old @offers).has(each))
  claim every job: Job { times_held(self, job) == times_held(old self, job) }

  now = @clock + minutes
  @clock = now
  @lost.append(@offers.filter(offer => offer.due < now))
  @offers.retain(offer => offer.due >= now)
}

// The position in `offers` of the job that's waiting here.
pub fn Day.offer_here(self) -> Size? { @offers.find_where(offer => offer.from == @spot) }

// The position in the load of the item that's wanted here.
pub fn Day.wanted_here(self) -> Size? { @load.items.find_where(item => item.job.to == @spot) }

pub fn Day.pick_up(edit self) {
  // Cargo is picked up only at its own door.
  claim @ground.last() is some(loose)
    and @ground == old @ground + [loose]
    and loose.job.from == @spot
    and (old @offers).has(loose.job)

  index = @offer_here() else panic("there's a job waiting here")
  @ground.push(Loose { job: @offers.remove(index), side: :top })
}

// The load as it would be with the next loose item strapped to that side.
pub fn Day.load_with(self, side: Side) -> Pile {
  require not @ground.is_empty()

  claim result.items.last() is some(item)
    and result.items == @load.items + [item]
    and item.job == @ground[0].job
    and item.side == side

  var load = copy @load
  load.strap(@ground[0].job, side)
  load
}

// Straps on the next loose item, unless the load would then be too big for this square.
pub fn Day.strap(edit self, side: Side) {
  require not @ground.is_empty()

  // **Fit.** It's refused only if the load wouldn't fit.
  claim fails == not fits((old self).load_with(side), @city.at(@spot))
  claim if fails { identical(self, old self) } else { @load == (old self).load_with(side) }
  claim @clock == old @clock

  load = @load_with(side)
  if handling.obstacle(load, @city.at(@spot)) is some(obstacle) { fail obstacle }
  @load = load
  @ground.remove(0)
}

// Hands over the item that's wanted here. What was in its way is left on the ground.
pub fn Day.deliver(edit self) -> Delivery {
  require @ground.is_empty()

  // **Digging.** Only what's in the way is lifted, and the rest stays just where it was.
  claim any wanted in (old @load).items {
    wanted.job == result.job
      and not @load.items.has(wanted)
      and pile.clears_only_the_way((old @load).items, @load.items, wanted)
  }

  claim every item in @load.items { (old @load).items.has(item) }

  // What was lifted is on the ground, and each item costs the same.
  claim @ground.size == (old @load).items.size - @load.items.size - 1
  claim @clock == old @clock + 10 * @ground.size

  // **Fares.** The job was on the bike, this is its address, and it pays in full if it's on time.
  claim @deliveries == old @deliveries + [result]
  claim result.job.to == @spot and (old @load).items.any(item => item.job == result.job)
  claim result.time == @clock and result.paid == fare_owed(result.job, @clock)

  index = @wanted_here() else panic("an item is wanted here")
  job = @load.items[index].job
  lifted = @load.unload(index)
  @set_down(lifted)
  delivery = Delivery { job, time: @clock, paid: job.fare_at(@clock) }
  @deliveries.push(delivery)
  delivery
}

// Lifts off the newest item, so that it can be strapped somewhere else.
pub fn Day.lift_newest(edit self) {
  require not @load.items.is_empty()

  claim @load.items == (old @load).items[..(old @load).items.size - 1]
  claim @ground.size == old @ground.size + 1 and @clock == old @clock + 10
  claim @ground[1..] == old @ground and @ground[0].job == (old @load).items[@load.items.size].job

  newest = @load.take_newest()
  @set_down([newest])
}

// Sends the next loose item to the back of the line.
pub fn Day.skip_loose(edit self) {
  require not @ground.is_empty()

  skipped = @ground.remove(0)
  @ground.push(skipped)
}

// Whether the next loose item is at the door that it came from, and isn't overdue.
pub fn Day.can_hand_back(self) -> Bool {
  @ground.first() is some(loose) and loose.job.from == @spot and @clock <= loose.job.due
}

// Leaves the next loose item behind. It goes back on offer if it can be handed back, and otherwise
// the job is lost.
pub fn Day.leave_loose(edit self) {
  require not @ground.is_empty()

  // It can be handed back up to and including the minute that it's due.
  spec left = (old @ground)[0].job
  claim if left.from == @spot and @clock <= left.due {
    @offers == old @offers + [left] and @lost == old @lost
  } else {
    @offers == old @offers and @lost == old @lost + [left]
  }

  claim @ground == (old @ground)[1..] and @clock == old @clock

  is_still_on_offer = @can_hand_back()
  job = @ground.remove(0).job
  if is_still_on_offer { @offers.push(job) } else { @lost.push(job) }
}

// Tries a move that tips the bike. It ends up in the same square, facing that way, with its load on
// the ground. Returns the fragile jobs, which are lost.
pub fn Day.tip_over(edit self, direction: Direction) -> List<Job> {
  require @ground.is_empty(), @verdict(direction) is :tips

  claim @spills == old @spills + 1 and @load.items.is_empty() and @heading == direction
  claim @clock == old @clock + 20 + 10 * (old @load).items.size
  claim only_breaks(old self, self)

  // All that's fragile breaks, and all the rest is there to be strapped back on.
  claim every job: Job {
    if job.cargo.is_fragile {
      result.count(each => each == job) == pile.copies((old @load).items, job)
        and @ground.count(each => each.job == job) == 0
    } else {
      result.count(each => each == job) == 0
        and @ground.count(each => each.job == job) == pile.copies((old @load).items, job)
    }
  }

  var broken = List<Job>()
  while not @load.items.is_empty() {
    invariant every job: Job {
      broken.count(each => each == job)
          + @ground.count(each => each.job == job)
          + pile.copies(@load.items, job)
        == pile.copies((old @load).items, job)
    }

    invariant every job: Job { times_held(self, job) == times_held(old self, job) }
    invariant only_breaks(old self, self) and @offers.all(each => (old @offers).has(each))
    invariant broken.all(each => each.cargo.is_fragile)
    invariant @ground.all(each => not each.job.cargo.is_fragile)

    @lift_newest()
    if @ground[0].job.cargo.is_fragile {
      job = @ground.remove(0).job
      broken.push(job)
      @lost.push(job)
    }
  }

  @heading = direction
  @spills += 1
  @pass_time(schedule.righting_the_bike)
  broken
}

// Charges for lifting these items off. The last one off will be the first back on.
fn Day.set_down(edit self, lifted: [Item]) {
  claim identical(self, Day {
    ..old self,
    clock: @clock,
    offers: @offers,
    lost: @lost,
    ground: @ground,
  })

  claim @clock == old @clock + 10 * lifted.size and @ground.size == old @ground.size + lifted.size
  claim only_lapses(old self, self) and @offers.all(each => (old @offers).has(each))
  claim @ground[lifted.size..] == old @ground
  claim every at in 0..lifted.size { @ground[lifted.size - 1 - at].job == lifted[at].job }
  claim every job: Job {
    times_held(self, job) == times_held(old self, job) + pile.copies(lifted, job)
  }

  for item in lifted { @ground.insert(0, Loose { job: item.job, side: item.side }) }
  @pass_time(schedule.per_item_lifted * lifted.size)
}
