import ./helpers/sketch { city_from, pile_of }
import ./streets

fn board(seed: u32, now: Int) -> List<Job> {
  var rng = random.new(seed)
  town = streets.lay_out(edit rng)
  board_in(edit rng, town, now)
}

fn board_in(edit rng: Rng, town: City, now: Int) -> List<Job> {
  var jobs = List<Job>()
  loop {
    situation = Situation { rider: streets.depot, now, open: jobs, waiting: jobs }
    found = next_job(edit rng, town, situation) else return jobs
    jobs.push(found)
  }
}

test "the day opens with six different jobs, and one is a sofa" (seed: u32) {
  jobs = board(seed, schedule.opening)
  expect jobs.map(each => each.tag) == Tag.all and jobs[0].cargo == :sofa
  expect Set.of(jobs.map(each => each.cargo)).size == 6
  expect Set.of(jobs.map(each => each.from) + jobs.map(each => each.to)).size == 12
}

test "everything is due before closing time" (seed: u32) {
  expect board(seed, schedule.closing - 60).all(each => each.due < schedule.closing)
  expect board(seed, schedule.closing - 20).is_empty()
}

test "a sofa goes the long way around an alley" {
  town = city_from([".4.", ".#.", "..."])
  (from, to) = (Spot { x: 0, y: 0 }, Spot { x: 2, y: 0 })
  expect distances(town, Pile.new(), from)[to].squares == 2
  expect distances(town, pile_of([(:sofa, :top)]), from)[to].squares == 6
  expect not distances(city_from([".4."]), pile_of([(:sofa, :top)]), from).has(to)
}

test "the fewest squares may be over a bridge while the fewest minutes are around it" {
  found = distances(city_from([".=....", ".~.", "..."]), Pile.new(), Spot { x: 0, y: 0 })
  expect found[Spot { x: 1, y: 0 }] == Distance { squares: 1, minutes: 10 }
  expect found[Spot { x: 5, y: 0 }] == Distance { squares: 5, minutes: 18 }
  around = distances(city_from([".==...", "....#"]), Pile.new(), Spot { x: 0, y: 0 })
  expect around[Spot { x: 5, y: 0 }] == Distance { squares: 5, minutes: 14 }
}

test "bridges change none of the morning's jobs, fares or deadlines" (seed: u32) {
  var rng = random.new(seed)
  town = streets.lay_out(edit rng)
  plain = City.of(spot => if town.at(spot) is :bridge(_) { :lane } else { town.at(spot) })
  expect board_in(edit rng, plain, schedule.opening) == board(seed, schedule.opening)
}

// The job for a rider at the west end of a street that's 15 squares long. The only trips that are
// long enough are from one end to the other.
fn job_in(street: Str, seed: u32, now: Int) -> Job? {
  var rng = random.new(seed)
  situation = Situation { rider: Spot { x: 1, y: 1 }, now, open: [], waiting: [] }
  next_job(edit rng, city_from(["", "#{street}"]), situation)
}

test "a job isn't phoned in if a bridge would take it past closing time" (seed: u32) {
  // The trip takes 28 minutes, and 8 are allowed for turning back.
  (street, latest) = each(("...............", 17 * 60 + 23), (".......=.......", 17 * 60 + 15))
  expect job_in(street, seed, latest)?.due == schedule.last_minute
  expect job_in(street, seed, latest + 1) is none
}

test "a deadline can be met even if the bridges take longer than any slack" (seed: u32) {
  job = job_in(".=============.", seed, schedule.opening) else panic("there's time for one")
  legs = if job.from.x == 1 { 1 } else { 2 }
  expect job.due >= schedule.opening + legs * (28 + 13 * 8) + 8
  expect job.fare == job.cargo.base_fare + 14 / 3
}
