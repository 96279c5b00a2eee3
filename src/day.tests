import ./helpers/sketch { day_with, job_for }
import ./job { Cargo, Tag }

test "a move takes two minutes, and turning back takes six" {
  var today = day_with(["..."], [])
  expect today.ride(:east) == :clear and today.clock == schedule.opening + 2
  expect today.ride(:west) == :clear and today.clock == schedule.opening + 8
}

test "riding onto a bridge takes eight more minutes with any load, and riding off doesn't" {
  var today = day_with([each(".=.", ".%.")], each([], [(Cargo.sofa, Side.top), (:goat, :top)]))
  for (direction, minutes) in [(Direction.east, 10), (:east, 2), (:west, 14), (:east, 6)] {
    before = today.clock
    expect today.ride(direction) == :clear and today.clock == before + minutes
  }
}

test "a bridge adds nothing to a move that's refused or flagged, or to a spill" {
  var today = day_with([".=", "~"], [(:hens, :left)])
  expect today.ride(:south) == :blocked(:no_road) and today.ride(:east) == :tips
  expect today.clock == schedule.opening
  _ = today.tip_over(:east)
  expect today.clock == schedule.opening + 30 and today.spot.x == 0
}

test "an arch stops a tall load, and the same load gets through when it's spread out" {
  var tall = day_with([".e."], [(:hens, :top), (:cake, :top)])
  expect tall.ride(:east) == :blocked(:too_tall(5)) and tall.spot.x == 0
  var wide = day_with([".e."], [(:hens, :top), (:cake, :left)])
  expect wide.ride(:east) == :clear and wide.spot.x == 1
}

test "nothing can be strapped on that makes the load too big for the street" {
  var today = day_with([".."], [(:sofa, :top), (:goat, :left)])
  today.post(job_for(:c, :gas))
  today.pick_up()
  expect today.strap(each(Side.left, :right)) fails :too_wide(9)
  expect today.strap(:top) succeeds
}

test "the top item is delivered at no cost" {
  var today = day_with(["..."], [(:rice, :top), (:eggs, :top)])
  _ = today.ride(:east)
  _ = today.ride(:east)
  expect today.deliver().job.cargo == :eggs
  expect today.clock == schedule.opening + 4 and today.ground.is_empty() and today.earnings() == 10
}

test "a buried item costs ten minutes for each one above it, and those are left to strap on" {
  var today = day_with([".."], [(:rice, :top), (:hens, :top), (:eggs, :top), (:gas, :left)])
  today.heading = :east
  _ = today.ride(:east)
  expect today.deliver().job.cargo == :rice and today.clock == schedule.opening + 22
  expect today.ground.map(each => each.job.cargo) == [:hens, :eggs]
  expect today.load.jobs().map(each => each.cargo) == [:gas]
}

// What a buried item that's due at noon pays, if the bike sets off for it a square away.
fn fare_leaving_at(minute: Int) -> Int {
  var today = day_with([".."], [(:rice, :top), (:eggs, :top)])
  today.clock = minute
  _ = today.ride(:east)
  today.deliver().paid
}

test "a delivery that the digging makes late pays half" {
  expect fare_leaving_at(11 * 60 + 48) == 10 and fare_leaving_at(11 * 60 + 49) == 5
}

test "the day's total is what was paid, and half an odd fare is rounded down" {
  var today = day_with(["..."], [])
  today.post(Job { ..job_for(:a, :eggs, to: 2), fare: 7, due: schedule.opening + 3 })
  today.post(job_for(:b, :rice))
  for _ in 0..2 {
    today.pick_up()
    today.strap(:top)
  }

  for _ in 0..2 {
    _ = today.ride(:east)
    _ = today.deliver()
  }

  expect today.earnings() == 10 + 3
}

test "an offer is withdrawn once it's overdue" {
  var today = day_with(["..."], [])
  today.post(Job { ..job_for(:a, :eggs), due: schedule.opening + 2 })
  _ = today.ride(:east)
  expect today.offers.size == 1
  _ = today.ride(:east)
  expect today.offers.is_empty() and today.lost.size == 1
}

test "a move that would tip the bike isn't made" {
  var today = day_with([".."], [(:hens, :left)])
  before = today
  expect today.ride(:east) == :tips and today == before
}

test "a spill breaks what's fragile, costs time, and leaves the bike facing the new way" {
  var today = day_with([".."], [(:hens, :left), (:eggs, :top), (:rice, :top)])
  expect today.tip_over(:east).map(each => each.cargo) == [:eggs]
  expect today.clock == schedule.opening + 20 + 3 * 10 and today.spot.x == 0
  expect today.ground.map(each => (each.job.cargo, each.side)) == [(:hens, :left), (:rice, :top)]
  today.strap(:left)
  today.strap(:top)
  expect today.ride(:east) == :clear
}

// The hens make this load lopsided, whatever is on top.
fn breaks_in_a_spill(cargo: Cargo) -> Bool {
  var today = day_with([".."], [(:hens, :left), (cargo, :top)])
  broken = today.tip_over(:east)
  expect today.lost == broken and today.ground.size + broken.size == 2
  not broken.is_empty()
}

test "the eggs, cake, mirror and television break in a spill, and nothing else does" {
  expect Cargo.all.filter(breaks_in_a_spill) == [:eggs, :cake, :mirror, :telly]
}

test "delivering a counterweight leaves a load that has to be repacked" {
  var today = day_with(["..."], [(:goat, :left), (:fridge, :right)])
  _ = today.ride(:east)
  _ = today.deliver()
  expect today.verdict(each(Direction.east, :west)) == :tips
  today.lift_newest()
  today.strap(:top)
  expect today.ride(:east) == :clear and today.clock == schedule.opening + 2 + 10 + 2
}

test "loose items can be strapped back in another order" {
  var today = day_with([".."], [(:rice, :top), (:eggs, :top)])
  today.lift_newest()
  today.lift_newest()
  today.skip_loose()
  today.strap(:top)
  today.strap(:top)
  expect today.load.jobs().map(each => each.cargo) == [:eggs, :rice]
}

test "cargo that's left at its own door is on offer again, and anywhere else is lost" {
  var at_door = day_with([".."], [(:hens, :top)])
  var away = copy at_door
  _ = away.ride(:east)
  at_door.lift_newest()
  at_door.leave_loose()
  away.lift_newest()
  away.leave_loose()
  expect at_door.offers.size == 1 and at_door.lost.is_empty()
  expect away.offers.is_empty() and away.lost.size == 1
}
