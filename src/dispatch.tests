import ./sketch { city_from, pile_of }
import ./streets

fn board(seed: u32, now: Int) -> List<Job> {
  var rng = random.new(seed)
  town = streets.lay_out(edit rng)
  var jobs = List<Job>()
  loop {
    situation = Situation { rider: streets.depot, now, open: jobs, waiting: jobs }
    found = next_job(edit rng, town, situation) else return jobs
    jobs.push(found)
  }
}

test "the day opens with six different jobs, and one is a sofa" (seed: u32) {
  jobs = board(seed, schedule.opening)
  expect jobs.map(each => each.tag) == Tag.all and jobs[0].cargo == :sofa
  expect Set.of(jobs.map(each => each.cargo)).size == 6
  expect Set.of(jobs.map(each => each.from) + jobs.map(each => each.to)).size == 12
}

test "everything is due before closing time" (seed: u32) {
  expect board(seed, schedule.closing - 60).all(each => each.due < schedule.closing)
  expect board(seed, schedule.closing - 20).is_empty()
}

test "a sofa goes the long way around an alley" {
  town = city_from([".4.", ".#.", "..."])
  (from, to) = (Spot { x: 0, y: 0 }, Spot { x: 2, y: 0 })
  expect distances(town, Pile.new(), from)[to] == 2
  expect distances(town, pile_of([(:sofa, :top)]), from)[to] == 6
  expect not distances(city_from([".4."]), pile_of([(:sofa, :top)]), from).has(to)
}
