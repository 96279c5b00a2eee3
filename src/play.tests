// Whole days in generated cities.
import extra/tui
import ./app { App, Command }
import ./city
import ./grid { Direction, Spot }
import ./helpers/cargo_checks
import ./helpers/courier
import ./helpers/screen { screen_of }
import ./helpers/time_checks
import ./job { Job }
import ./pile { Side }
import ./schedule
import ./streets
import ./wording

fn earnings_in_eight_cities(capacity: Int) -> Int {
  var total = 0
  for seed in 0..8 {
    var game = App.new(u32(seed))
    courier.work_all_day(edit game, capacity)
    total += game.day.earnings()
  }

  total
}

// This compares the robot with itself. It ignores fares and deadlines, so it's a weak one-job
// rider, and beating it doesn't show that combining jobs beats choosing single ones well.
test "the nearest-door robot earns a fifth more with room for three jobs than for one" {
  set_time_limit(120s)
  expect 5 * earnings_in_eight_cities(3) >= 6 * earnings_in_eight_cities(1)
}

// Does one job with an empty bike. Returns the jobs that were phoned in as it was delivered.
fn do_alone(edit game: App, job: Job) -> List<Job> {
  courier.ride_to(edit game, job.from)
  game.handle(:act)
  courier.strap(edit game, :top)
  courier.ride_to(edit game, job.to)
  known = game.day.offers
  game.handle(:act)
  expect game.day.deliveries.last() is some(last) and last.job == job and last.paid == job.fare
  game.day.offers.filter(offer => not known.has(offer))
}

test "each of the morning's jobs can be done on time by itself" (seed: u32) {
  morning = App.new(seed)
  for job in morning.day.offers {
    var game = copy morning
    _ = do_alone(edit game, job)
  }
}

test "each job that's phoned in later can be done on time, until near closing" (seed: u32) {
  var game = App.new(seed)
  var next = game.day.offers.first()
  while next is some(job) { next = do_alone(edit game, job).first() }
  expect game.day.clock > schedule.closing - 120
}

// The last of these have no time to spare, since they're due just before closing time.
test "each job that replaces a lapsed one can be done on time, from any heading" (seed: u32) {
  set_time_limit(120s)
  var game = App.new(seed)
  ways = each([Direction.east, :west], [Direction.north, :south])
  while game.phase() is :riding {
    known = game.day.offers
    game.handle(:arrow(if game.day.heading == ways[0] { ways[1] } else { ways[0] }))
    for job in game.day.offers.filter(offer => not known.has(offer)) {
      var attempt = copy game
      _ = do_alone(edit attempt, job)
    }
  }
}

// Random keys would seldom find a door, so some steps ride to one.
type Step = press(Command) | visit(door: u8, Side)
type Steps = List<Step> where it.size <= 40

fn take_step(edit game: App, step: Step) {
  match step {
    :press(command) => game.handle(command)
    :visit(door, side) => {
      if game.question is not none or game.shows_help { game.handle(:no) }
      if game.phase() is :riding {
        ways = courier.routes_with(game, game.day.load)
        doors = game.day.offers.map(each => each.from) + game.day.load.jobs().map(each => each.to)
        goal = doors[door % doors.size]
        if ways.has(goal) { courier.ride_to(edit game, goal) }
        game.handle(:act)
      }

      if game.phase() is :packing { courier.strap(edit game, side) }
    }
  }
}

test "whatever a rider does, the screen makes sense and there's a way home" (
  seed: u32,
  steps: Steps,
) {
  set_time_limit(120s)
  var game = App.new(seed)
  for step in steps {
    take_step(edit game, step)
    open = game.day.open_jobs()
    expect Set.of(open.map(each => each.tag)).size == open.size
    expect Set.of(open.flat_map(each => [each.from, each.to])).size == 2 * open.size
    expect open.all(each => {
      [each.from, each.to].all(door => game.day.city.at(Spot { x: door.x, y: 0 }) is not :canal)
    })

    expect screen_of(game).contains("Fares ${game.day.earnings()}")
    expect tui.display_width(wording.message(game).0) <= 80
  }

  var today = copy game.day
  while not today.load.items.is_empty() { today.lift_newest() }
  while not today.ground.is_empty() { today.leave_loose() }
  for direction in courier.routes(
    today.city, today.load, today.spot, today.heading,
  )[streets.depot] {
    expect today.ride(direction) == :clear
  }

  expect today.spot == streets.depot
}

// Uses the player's own commands, each of which has to get something done.
fn shed_all_cargo(edit game: App) {
  if game.question is not none or game.shows_help { game.handle(:no) }
  while game.phase() is not :evening and game.day.ground.size + game.day.load.items.size > 0 {
    before = game.day
    if game.phase() is :packing {
      courier.give_up_next(edit game)
      expect game.day.ground.size == before.ground.size - 1
    } else {
      game.handle(:lift)
      expect game.day.load.items.size == before.load.items.size - 1
    }
  }
}

test "whatever a rider has done, the keys can empty the bike and ride it home" (
  seed: u32,
  steps: Steps,
) {
  set_time_limit(120s)
  var game = App.new(seed)
  for step in steps { take_step(edit game, step) }
  shed_all_cargo(edit game)
  if game.phase() is :riding { courier.ride_to(edit game, streets.depot) }
  expect game.day.spot == streets.depot or game.phase() is :evening
}

// Tries each move on a copy, and compares what happens with what the screen said of it.
fn check_moves(game: App) {
  screen = screen_of(game)
  came_from = game.day.spot.previous(game.day.heading)
  for direction in Direction.all {
    var tried = copy game
    tried.handle(:arrow(direction))
    warning = wording.message(tried).0
    is_warned = tried.question is not none
    if is_warned { tried.handle(:yes) }
    has_tipped = tried.day.spills > game.day.spills
    has_moved = tried.day.spot != game.day.spot

    ahead = game.day.spot.next(direction)
    advice = screen.move(direction)
    expect (screen.square(ahead) == "!!") == has_tipped
    expect advice.contains("WILL TIP THE BIKE") == has_tipped and is_warned == has_tipped
    expect ["straight on", "turn", "bridge"].any(word => advice.contains(word)) == has_moved
    if has_moved {
      is_bridge = game.day.city.at(Spot { x: ahead.x, y: 0 }) is :canal
      extra = (if is_bridge { 8 } else { 0 }) + if came_from == ahead { 4 } else { 0 }
      expect tried.day.clock == game.day.clock + 2 + extra
      expect advice.contains("bridge") == is_bridge
      expect if extra > 0 { advice.contains("(+{extra} min)") } else { not advice.contains("min") }
    } else if not has_tipped {
      expect tried.day.clock == game.day.clock
    }

    if has_tipped {
      expect warning.contains("costs {tried.day.clock - game.day.clock} min")
      cargo_checks.check_spill(game, direction)
    }
  }
}

// Compares the digging that the screen quotes with what a delivery then costs, and what it says of
// each side for the reload.
fn check_digging(game: App) {
  var tried = copy game
  tried.handle(:act)
  minutes = tried.day.clock - game.day.clock
  quote = if minutes == 0 { "Space delivers" } else { "to lift, {minutes} min." }
  expect screen_of(game).contains(quote)
  expect wording.message(tried).0.contains("Digging took {minutes} min.") == (minutes > 0)
  if tried.phase() is :packing { cargo_checks.check_sides(tried) }
}

// Whatever the rider presses first, if Space would then deliver, the screen has to quote for it.
fn check_digging_after_any_key(game: App) {
  others = [Command.go, :act, :lift, :next_job, :leave, :yes, :no, :help, :quit]
  for command in Direction.all.map(direction => Command.arrow(direction)) + others {
    var pressed = copy game
    pressed.handle(command)
    var tried = copy pressed
    tried.handle(:act)
    if tried.day.deliveries.size > pressed.day.deliveries.size { check_digging(pressed) }
  }
}

test "the screen flags just the moves that tip, and quotes what's then charged" (
  seed: u32,
  sides: [Side; 4],
) {
  set_time_limit(120s)
  var game = App.new(seed)
  for side in sides {
    take_step(edit game, :visit(0, side))
    if game.phase() is :packing { courier.give_up_next(edit game) }
    if game.phase() is not :riding { return }
    check_moves(game)
  }

  ways = courier.routes_with(game, game.day.load)
  for job in game.day.load.jobs() {
    var rider = copy game
    for direction in ways.get(job.to) else continue {
      if rider.phase() is :riding { check_moves(rider) }
      rider.handle(:arrow(direction))
    }

    if rider.phase() is :riding { check_digging(rider) }
    check_digging_after_any_key(rider)
  }
}

test "each bridge costs what the list of moves says, from either bank and either heading" (
  seed: u32,
) {
  morning = App.new(seed)
  for bridge in city.spots().filter(spot => morning.day.city.at(spot) is :bridge(_)) {
    var game = copy morning
    courier.ride_to(edit game, bridge.next(:west))
    for direction in [Direction.east, :east, :west, :west, :east] {
      check_moves(game)
      game.handle(:arrow(direction))
    }

    expect game.day.spot == bridge
  }
}

// Picks up this many jobs, each on top, and rides to the address of the first.
fn at_the_door_under(seed: u32, jobs: Int) -> App {
  var game = App.new(seed)
  for _ in 0..jobs { take_step(edit game, :visit(0, :top)) }
  courier.ride_to(edit game, game.day.load.items[0].job.to)
  game
}

test "digging is still quoted after a bump into the wall by the door" {
  var game = at_the_door_under(7, 2)
  wall = Direction.all.first_where(way => game.day.verdict(way) is :blocked(:no_road))
  game.handle(:arrow(wall else panic("this door has a wall beside it")))
  expect screen_of(game).contains("There's no road that way.")
  check_digging(game)
}

test "digging is still quoted when an offer lapses just as the rider gets to the door" {
  var game = App.new(549)
  for side in [Side.top, :top, :top, :right] {
    take_step(edit game, :visit(0, side))
    if game.phase() is :packing { courier.give_up_next(edit game) }
  }

  courier.ride_to(edit game, game.day.load.items[2].job.to)
  expect screen_of(game).contains("Someone else has taken the gas bottle.")
  check_digging(game)
}

// Spends exactly this long, and ends by riding into the square that the bike began in. Repacking
// takes 10 minutes, and going back a square and returning takes 12.
fn dawdle(edit game: App, minutes: Int) {
  laps = [1, 2, 3, 4, 5].first_where(n => (minutes - 12 * n) % 10 == 0) else panic("it's even")
  for _ in 0..(minutes - 12 * laps) / 10 {
    game.handle(:lift)
    game.handle(:act)
  }

  for _ in 0..2 * laps { turn_back(edit game) }
}

fn turn_back(edit game: App) {
  back = Direction.all.first_where(way => game.day.heading.turn_to(way) is :back)
  game.handle(:arrow(back else panic("every heading has an opposite")))
}

test "a job with the day's last deadline is paid in full on the last move that meets it" {
  var game = App.new(7)
  game.handle(:arrow(:east))
  while game.day.offers.all(offer => offer.due <= schedule.closing - 10) { turn_back(edit game) }
  job = copy (game.day.offers.max_by(offer => offer.due) else panic("there's an offer"))
  courier.ride_to(edit game, job.from)
  game.handle(:act)
  courier.strap(edit game, :top)
  courier.ride_to(edit game, job.to)

  // The clock only shows even minutes.
  last_minute = job.due - job.due % 2
  dawdle(edit game, last_minute - game.day.clock)
  expect game.day.clock == last_minute and game.day.spot == job.to
  game.handle(:act)
  expect game.day.earnings() == job.fare
}

type Visits = List<(u8, Side)> where it.size <= 8

// By then, most of the city is mapped.
fn second_morning(seed: u32) -> App {
  var game = App.new(seed)
  courier.work_all_day(edit game, 1)
  game.handle(:yes)
  game
}

// Lifting two items off tries the times while packing, with other cargo on the ground.
test "each time is the model's and can't be beaten, and g rides just as the arrows would" (
  seed: u32,
  is_second_day: Bool,
  visits: Visits,
  side: Side,
) {
  set_time_limit(120s)
  var game = if is_second_day { second_morning(seed) } else { App.new(seed) }
  for (door, chosen) in visits {
    take_step(edit game, :visit(door, chosen))
    if game.phase() is :riding { time_checks.check_rides(game) }
  }

  for command in [Command.lift, :lift, :arrow(courier.arrow_for(side)), :act] {
    if game.phase() is not :evening { time_checks.check_times(game) }
    game.handle(command)
  }
}

test "from anywhere, an empty bike delivers each waiting job at just the time that's promised" (
  seed: u32,
  is_second_day: Bool,
  stops: [u8; 2],
) {
  set_time_limit(120s)
  var game = if is_second_day { second_morning(seed) } else { App.new(seed) }
  junctions = city.junctions()
  for stop in stops {
    courier.ride_to(edit game, junctions[stop % junctions.size])
    time_checks.check_times(game)
    time_checks.check_rides(game)
  }
}

type MinutesLeft = Int where 0 <= it <= 600

// Deadlines fall all day, so the rider idles until some time before closing, with or without cargo.
test "at any time of day, a row says $0 just when its trip goes unpaid" (
  seed: u32,
  pickups: [Side?; 2],
  minutes_left: MinutesLeft,
) {
  set_time_limit(120s)
  var game = second_morning(seed)
  for pickup in pickups {
    if pickup is some(side) { take_step(edit game, :visit(0, side)) }
    if game.phase() is :packing { courier.give_up_next(edit game) }
  }

  while game.day.clock < schedule.closing - minutes_left - schedule.per_item_lifted {
    if game.day.load.items.is_empty() {
      turn_back(edit game)
    } else {
      for command in [Command.lift, :act] { game.handle(command) }
    }
  }

  time_checks.check_times(game)
  time_checks.check_rides(game)
}
