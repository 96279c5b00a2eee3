import ./city { City, Terrain }
import ./grid { Spot }
import ./helpers/cargo_checks
import ./helpers/courier
import ./helpers/screen { Screen, screen_of }
import ./helpers/sketch { day_with, job_for }
import ./job { Cargo, Tag }

fn game_with(lines: [Str], straps: [(Cargo, Side)]) -> App {
  App { seed: 1, day: day_with(lines, straps), rng: random.new(1) }
}

fn App.play(edit self, commands: [Command]) {
  for command in commands { @handle(command) }
}

// Riding east would tip this bike.
fn lopsided_game() -> App { game_with(["..", "."], [(:hens, :left)]) }

test "holding a key down into a bad corner only warns" {
  var game = lopsided_game()
  game.play([:arrow(:east), :arrow(:east), :arrow(:east)])
  expect game.question == :tip(:east) and game.day == lopsided_game().day
}

test "a yes to the warning tips the bike" {
  var game = lopsided_game()
  game.play([:arrow(:east), :yes])
  expect game.day.spills == 1 and game.phase() == :packing
}

test "a warning that was turned down can't be agreed to later" {
  var game = lopsided_game()
  game.play([:arrow(:east), each(Command.no, :go, :act, :lift, :arrow(:north)), :yes])
  expect game.day == lopsided_game().day
}

test "a warned rider can steer another way at once" {
  var game = lopsided_game()
  game.play([:arrow(:east), :arrow(:south)])
  expect game.day.spot.y == 1 and game.question is none
}

test "a job is picked up, strapped to the chosen side and delivered" {
  var game = game_with([".."], [])
  game.day.post(job_for(:a, :eggs))
  game.play([:act, :arrow(:east), :act])
  expect game.day.load.lean() == 4
  game.play([:arrow(:east), :act])
  expect game.day.earnings() == 10
}

fn cargo_on_ground(game: App) -> List<Cargo> { game.day.ground.map(each => each.job.cargo) }

test "while packing, down lifts another item off, and Tab puts the next one first" {
  var game = game_with([".."], [(:rice, :top), (:eggs, :top)])
  game.play([:lift, :arrow(:south)])
  expect cargo_on_ground(game) == [:rice, :eggs]
  game.handle(:next_job)
  expect cargo_on_ground(game) == [:eggs, :rice]
}

test "a side is chosen for one item only, and the next is offered the side that it came from" {
  var game = game_with([".."], [(:rice, :top), (:gas, :top), (:eggs, :top)])
  game.play([:lift, :lift, :arrow(:west)])
  expect game.shown_load().lean() == -9 and game.day.load.lean() == 0
  game.handle(each(Command.act, :lift, :next_job, :leave, :no))
  expect game.side() == :top and game.question is none
}

test "a rider is told why an item can't be strapped on" {
  var game = game_with(["3."], [(:eggs, :top)])
  game.play([:lift, :arrow(:west), :act])
  expect game.notice == :blocked(:too_wide(3)) and cargo_on_ground(game) == [:eggs]
}

test "a rider is told when an offer lapses" {
  var game = game_with([".."], [])
  offer = Job { ..job_for(:a, :eggs), due: schedule.opening + 1 }
  game.day.post(offer)
  game.handle(:arrow(:east))
  expect game.withdrawn == offer and game.notice is none
}

test "looking at a job and leaving it costs nothing" {
  var game = game_with([".."], [])
  game.day.post(job_for(:a, :eggs))
  before = game.day
  game.play([:act, :leave])
  expect game.day == before
}

test "giving up a job on the road takes a yes" {
  var game = game_with(["..."], [(:eggs, :top)])
  game.play([:arrow(:east), :lift, :leave, :no])
  expect game.day.ground.size == 1
  game.play([:leave, :yes])
  expect game.day.ground.is_empty() and game.day.lost.size == 1
}

test "the day ends at closing time, and the next one keeps the map" {
  var game = App.new(1)
  game.play([:arrow(:east), :arrow(:east), :arrow(:east)])
  while game.phase() is :riding { game.play([:arrow(:west), :arrow(:east)]) }
  evening = game.day
  game.play([:arrow(:west), :act])
  expect game.day == evening and schedule.closing <= evening.clock < schedule.closing + 6
  game.handle(:yes)
  expect game.day.clock == schedule.opening and game.day.offers.size == 6
  expect game.day.chart == evening.chart and game.past_earnings == [0]
  expect game.day.spot == streets.depot and game.day.city == evening.city
}

test "the day ends early once there's no more work" {
  var game = game_with([".."], [(:eggs, :top)])
  game.play([:arrow(:east), :act])
  expect game.phase() == :evening and game.day.clock == schedule.opening + 2
}

test "a delivery that's begun before closing time is paid, and cargo that's still aboard isn't" {
  var game = game_with(["..."], [(:rice, :top), (:eggs, :top)])
  game.play([:arrow(:east), :arrow(:east), :arrow(:west)])
  while game.day.clock < schedule.closing - 2 { game.play([:arrow(:east), :arrow(:west)]) }
  game.handle(:act)
  expect game.day.clock == schedule.closing + 8 and game.phase() == :evening
  expect game.day.earnings() == 5 and cargo_on_ground(game) == [:eggs]
}

// Picks up some eggs, and takes ten minutes to lift them off again at the same door.
fn game_with_eggs_due_in(minutes: Int) -> App {
  var game = game_with([".."], [])
  game.day.post(Job { ..job_for(:a, :eggs), due: schedule.opening + minutes })
  game.play([:act, :act, :lift])
  game
}

test "cargo can be handed back at its door on the very minute that it's due, and not the next" {
  var on_time = game_with_eggs_due_in(10), overdue = game_with_eggs_due_in(9)
  on_time.handle(:leave)
  overdue.handle(:leave)
  expect on_time.question is none and on_time.day.offers.size == 1
  expect overdue.question == :give_up and overdue.day.offers.is_empty()
}

test "overdue cargo can't be handed back at its door, so leaving it there takes a yes too" {
  var game = game_with([".."], [])
  game.day.post(Job { ..job_for(:a, :eggs), due: schedule.opening })
  game.play([:act, :act, :lift, :leave])
  expect game.question == :give_up and game.day.lost.is_empty()
}

// The results page after a delivery of each cargo, late or on time. None of them takes any riding.
fn results_after(deliveries: [(Cargo, Bool)]) -> Screen {
  var game = game_with([".."], [])
  for (cargo, is_late) in deliveries {
    game.day.post(Job { ..job_for(:a, cargo, to: 0), due: schedule.opening - Int(is_late) })
    game.play([:act, :act, :act])
  }

  screen_of(game)
}

test "a late receipt doesn't run into the one in the next column" {
  expect results_after(List.filled(13, (Cargo.eggs, true))).contains("$5 late 08:00 eggs")
}

// The page has room for three columns of twelve.
type Receipts = List<(Cargo, Bool)> where 1 <= it.size <= 36

test "the results have a receipt for each delivery, with every word whole" (deliveries: Receipts) {
  page = results_after(deliveries)
  shown = page.receipts().flat_map(line => line.words().list())
  receipts = deliveries
    .map(((cargo, is_late)) => "08:00 {cargo.title} {if is_late { "$5 late" } else { "$10" }}")
    .join(" ")
  expect shown.sorted() == receipts.words().list().sorted()
}

// This has all that's fragile, and one thing that isn't.
const mixed_load: List<(Cargo, Side)> = [
  (:eggs, :top),
  (:rice, :top),
  (:cake, :top),
  (:mirror, :left),
  (:telly, :top),
]

test "the warning and the crash name all that breaks, for every mix of fragile cargo" {
  var straps = List<(Cargo, Side)>()
  for strap in mixed_load {
    if each(true, false) { straps.push(strap) }
  }

  // The hens make any of those lopsided, and shift the others' letters.
  straps.insert(each(0..=straps.size), (:hens, :left))
  cargo_checks.check_spill(game_with([".."], straps), :east)
}

// Picks each of these up in turn, and checks the screen before it's strapped on. One that doesn't
// fit is left.
fn check_packing(straps: [(Cargo, Side)]) -> App {
  var game = game_with([".."], [])
  for index, (cargo, side) in straps {
    game.day.post(job_for(Tag.all[index], cargo))
    game.day.pick_up()
    cargo_checks.check_sides(game)
    cargo_checks.check_board(game)
    courier.strap(edit game, side)
    if game.phase() is :packing { game.handle(:leave) }
  }

  game
}

test "each side names just the jobs that it would bury, and the board what each is under" (
  straps: [(Cargo, Side); 6],
) {
  _ = check_packing(straps)
}

test "the sides and the board name all five jobs when one item buries them" {
  game = check_packing([
    (:eggs, :top),
    (:rice, :top),
    (:carpet, :top),
    (:gas, :left),
    (:palm, :left),
    (:ladder, :left),
  ])
  expect screen_of(game).contains("under BCDEF")
}

fn pick_up(edit today: Day, cargo: Cargo, is_late: Bool = true) {
  today.post(Job { ..job_for(:a, cargo, to: 0), due: schedule.opening - Int(is_late) })
  today.pick_up()
}

// It's past closing time, and the bike is empty and back where it began.
fn finished_day(delivered: Int, missed: Int, spills: Int) -> Day {
  var today = day_with([".."], [])
  for index in 0..delivered {
    pick_up(edit today, :rice, is_late: index % 2 == 0)
    today.strap(:top)
    _ = today.deliver()
  }

  // Each spill loses two jobs: the eggs break, and the fridge is too late to hand back.
  for _ in 0..spills {
    for cargo in [Cargo.eggs, :fridge] {
      pick_up(edit today, cargo)
      today.strap(:left)
    }

    _ = today.tip_over(:east)
    today.leave_loose()
  }

  for _ in 0..missed { today.post(job_for(:a, :hens)) }
  while today.clock < schedule.closing {
    for way in [Direction.east, :west] { _ = today.ride(way) }
  }

  today
}

type Few = Int where 0 <= it <= 12

test "the results count every job, and cargo that's on the ground as well as on the bike" (
  delivered: Few,
  missed: Few,
  spills: Few,
) {
  var today = finished_day(delivered, missed, spills)
  aboard = each(0..=6)
  on_ground = each(0..=6 - aboard)
  for _ in 0..aboard {
    pick_up(edit today, :rice)
    today.strap(:top)
  }

  for _ in 0..on_ground { pick_up(edit today, :rice) }

  // An offer that's still waiting isn't with the rider.
  today.post(job_for(:b, :hens))
  game = App { seed: 1, day: today, rng: random.new(1) }
  expect screen_of(game).counts()
    == "Delivered {delivered}   Still with you {aboard + on_ground}   Missed or lost {missed + 2 * spills}   Spills {spills}"
}

test "Tab passes over letters that no open job has, and is a no at a question" {
  var game = game_with([".."], [(:eggs, :top)])
  game.day.post(job_for(:d, :hens))
  game.play([:next_job, :quit, :next_job])
  expect game.followed?.tag == :a and game.question is none
  game.handle(:next_job)
  expect game.followed?.tag == :d
  game.handle(:next_job)
  expect game.followed is none
}

// Follows a job that waits four squares east, and rides for it. Job A lapses on the first move.
fn game_after_going_for(due: Int) -> App {
  var game = game_with(["....."], [])
  game.day.post(Job { ..job_for(:a, :eggs, from: 1, to: 2), due: schedule.opening })
  game.day.post(Job { ..job_for(:b, :hens, from: 4, to: 3), due })
  game.play([:next_job, :next_job, :go])
  game
}

test "g rides on when another job is withdrawn, and then says so" {
  game = game_after_going_for(schedule.opening + 8)
  expect game.day.spot.x == 4 and game.followed?.tag == :b
  expect game.withdrawn?.tag == :a and game.notice is none
}

test "if the followed job is withdrawn along with another, it's the one that's named" {
  game = game_after_going_for(schedule.opening)
  expect game.day.spot.x == 1 and game.withdrawn?.tag == :b and game.notice is none
}

// A morning with that day's map, square and waiting jobs, but in another city and with a gas bottle
// on that side.
fn game_in(town: City, like: Day, side: Side) -> App {
  var today = Day.new(town, like.chart, like.spot)
  for job in like.offers[1..] { today.post(job) }
  today.post(Job { ..like.offers[0], cargo: :gas, from: like.spot })
  today.pick_up()
  today.strap(side)
  App { seed: 1, day: today, rng: random.new(1) }
}

test "what's under the fog changes no time, no drawn way and no ride" (
  seed: u32,
  hidden: [Terrain; 7],
  side: Side,
) {
  var explorer = App.new(seed)
  courier.ride_to(edit explorer, explorer.day.offers[0].from)
  known = explorer.day

  // Only doors are sure to be roads.
  doors = known.offers.flat_map(job => [job.from, job.to])
  var other = copy known.city
  for index, spot in city.spots() {
    if known.chart.has(spot) { continue }
    other.set(spot, if doors.has(spot) { :lane } else { hidden[index % hidden.size] })
  }

  var real = game_in(known.city, known, side), twin = game_in(other, known, side)
  for _ in Tag.all {
    real.handle(:next_job)
    twin.handle(:next_job)

    // The heading is left out, for its share of the roads that are mapped.
    expect screen_of(real).below_heading() == screen_of(twin).below_heading()
    var rider = copy real, twin_rider = copy twin
    rider.handle(:go)
    twin_rider.handle(:go)
    expect rider.day.spot == twin_rider.day.spot and rider.day.clock == twin_rider.day.clock
  }
}

// The bike is at the address of all that it carries. It follows F, which is due in `minutes`, and E
// keeps the day going.
fn game_following(cargo: Cargo, minutes: Int, straps: [(Cargo, Side)]) -> App {
  var game = game_with(["...."], [])
  for index, (carried, side) in straps {
    // No two open jobs have the same cargo.
    if game.day.open_jobs().any(job => job.cargo == carried) { continue }
    game.day.post(job_for(Tag.all[index], carried, to: 0))
    game.day.pick_up()
    game.day.strap(side) catch _ { game.day.leave_loose() }
  }

  followed = Job { ..job_for(:f, cargo, from: 3), due: schedule.opening + minutes }
  for job in [job_for(:e, :hens, from: 2), followed] { game.day.post(job) }
  game.followed = followed
  game
}

type Straps = List<(Cargo, Side)> where it.size <= 4

test "whatever takes the time, the screen names a followed job that's withdrawn" (
  cargo: Cargo,
  minutes: Few,
  straps: Straps,
  later: [Command; 6],
) {
  var game = game_following(cargo, minutes, straps)
  first: List<Command> =
    each([:act], [:lift], [:lift, :arrow(:south)], [:arrow(:east), :yes], [:go])
  for command in first + later {
    followed = game.followed else return
    was_waiting = game.day.offers.has(followed)
    game.handle(command)
    is_withdrawn = was_waiting and not game.day.open_jobs().has(followed)
    if game.phase() is :evening or not is_withdrawn { continue }
    line = screen_of(game).message()
    expect line.ends_with("Someone else has taken the {followed.cargo.title}.")
  }
}
