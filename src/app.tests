import ./job { Cargo }
import ./sketch { day_with, job_for }

fn game_with(lines: [Str], straps: [(Cargo, Side)]) -> App {
  App { seed: 1, day: day_with(lines, straps), rng: random.new(1) }
}

fn App.play(edit self, commands: [Command]) {
  for command in commands { @handle(command) }
}

// Riding east would tip this bike.
fn lopsided_game() -> App { game_with(["..", "."], [(:hens, :left)]) }

test "holding a key down into a bad corner only warns" {
  var game = lopsided_game()
  game.play([:arrow(:east), :arrow(:east), :arrow(:east)])
  expect game.question == :tip(:east) and game.day == lopsided_game().day
}

test "a yes to the warning tips the bike" {
  var game = lopsided_game()
  game.play([:arrow(:east), :yes])
  expect game.day.spills == 1 and game.phase() == :packing
}

test "a warning that was turned down can't be agreed to later" {
  var game = lopsided_game()
  game.play([:arrow(:east), each(Command.no, :act, :lift, :arrow(:north)), :yes])
  expect game.day == lopsided_game().day
}

test "a warned rider can steer another way at once" {
  var game = lopsided_game()
  game.play([:arrow(:east), :arrow(:south)])
  expect game.day.spot.y == 1 and game.question is none
}

test "a job is picked up, strapped to the chosen side and delivered" {
  var game = game_with([".."], [])
  game.day.post(job_for(:a, :eggs))
  game.play([:act, :arrow(:east), :act])
  expect game.day.load.lean() == 4
  game.play([:arrow(:east), :act])
  expect game.day.earnings() == 10
}

test "looking at a job and leaving it costs nothing" {
  var game = game_with([".."], [])
  game.day.post(job_for(:a, :eggs))
  before = game.day
  game.play([:act, :leave])
  expect game.day == before
}

test "giving up a job on the road takes a yes" {
  var game = game_with(["..."], [(:eggs, :top)])
  game.play([:arrow(:east), :lift, :leave, :no])
  expect game.day.ground.size == 1
  game.play([:leave, :yes])
  expect game.day.ground.is_empty() and game.day.lost.size == 1
}

test "the day ends at closing time, and the next one keeps the map" {
  var game = App.new(1)
  game.play([:arrow(:east), :arrow(:east), :arrow(:east)])
  while game.phase() is :riding { game.play([:arrow(:west), :arrow(:east)]) }
  evening = game.day
  game.play([:arrow(:west), :act])
  expect game.day == evening and schedule.closing <= evening.clock < schedule.closing + 6
  game.handle(:yes)
  expect game.day.clock == schedule.opening and game.day.offers.size == 6
  expect game.day.chart == evening.chart and game.past_earnings == [0]
}

// Picks up some eggs, and takes ten minutes to lift them off again at the same door.
fn game_with_eggs_due_in(minutes: Int) -> App {
  var game = game_with([".."], [])
  game.day.post(Job { ..job_for(:a, :eggs), due: schedule.opening + minutes })
  game.play([:act, :act, :lift])
  game
}

test "cargo can be handed back at its door on the very minute that it's due, and not the next" {
  var on_time = game_with_eggs_due_in(10), overdue = game_with_eggs_due_in(9)
  on_time.handle(:leave)
  overdue.handle(:leave)
  expect on_time.question is none and on_time.day.offers.size == 1
  expect overdue.question == :give_up and overdue.day.offers.is_empty()
}

test "overdue cargo can't be handed back at its door, so leaving it there takes a yes too" {
  var game = game_with([".."], [])
  game.day.post(Job { ..job_for(:a, :eggs), due: schedule.opening })
  game.play([:act, :act, :lift, :leave])
  expect game.question == :give_up and game.day.lost.is_empty()
}
