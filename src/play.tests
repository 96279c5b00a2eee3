// Whole days in generated cities.
import ./app { App }
import ./courier
import ./job { Job }
import ./schedule

fn earnings_in_eight_cities(capacity: Int) -> Int {
  var total = 0
  for seed in 0..8 {
    var game = App.new(u32(seed))
    courier.work_all_day(edit game, capacity)
    total += game.day.earnings()
  }

  total
}

test "combining jobs pays at least a fifth more than taking them one at a time" {
  set_time_limit(120s)
  expect 5 * earnings_in_eight_cities(3) >= 6 * earnings_in_eight_cities(1)
}

// Does one job with an empty bike. Returns the jobs that were phoned in as it was delivered.
fn do_alone(edit game: App, job: Job) -> List<Job> {
  courier.ride_to(edit game, job.from)
  game.handle(:act)
  courier.strap(edit game, :top)
  courier.ride_to(edit game, job.to)
  known = game.day.offers
  game.handle(:act)
  expect game.day.deliveries.last() is some(last) and last.job == job and last.paid == job.fare
  game.day.offers.filter(offer => not known.has(offer))
}

test "each of the morning's jobs can be done on time by itself" (seed: u32) {
  morning = App.new(seed)
  for job in morning.day.offers {
    var game = copy morning
    _ = do_alone(edit game, job)
  }
}

test "so can each job that's phoned in later, until there's no time for more" (seed: u32) {
  var game = App.new(seed)
  var next = game.day.offers.first()
  while next is some(job) { next = do_alone(edit game, job).first() }
  expect game.day.clock > schedule.closing - 120
}
