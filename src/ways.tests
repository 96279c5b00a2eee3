import ./helpers/sketch { city_from, pile_of }
import ./job { Cargo }
import ./pile { Side }

const corner = Spot { x: 0, y: 0 }

// The way from the corner, for a rider who has looked around only from there.
fn way_in(lines: [Str], straps: [(Cargo, Side)], heading: Direction, door: (Int, Int)) -> Way? {
  town = city_from(lines)
  var chart = Chart.new()
  chart.look_around(town, corner)
  quickest(
    town,
    chart,
    pile_of(straps),
    Pose { spot: corner, heading },
    Spot { x: door.0, y: door.1 },
  )
}

test "a way takes 2 minutes a square, and 4 more to turn back" {
  expect way_in(["..."], [], :north, (2, 0))?.minutes == 4
  expect way_in(["..."], [], :west, (2, 0))?.minutes == 8
  expect way_in(["..."], [], :east, (2, 0))?.minutes == 4
}

test "a way goes around a passage that the load doesn't fit" {
  lines = [each(".3.", ".b."), "..."]
  expect way_in(lines, [], :east, (2, 0))?.moves == [:east, :east]
  expect way_in(lines, [(:carpet, :top)], :east, (2, 0))?.moves == [:south, :east, :east, :north]
  expect way_in(lines[..1], [(:carpet, :top)], :east, (2, 0)) is none
}

test "a way counts its bridges, and goes around one only if that's quicker" {
  expect way_in([".=.", "..."], [], :east, (2, 0))?.moves == [:south, :east, :east, :north]
  over = way_in([".=.", ".~.", ".~.", "..."], [], :east, (2, 0))
  expect over?.moves == [:east, :east] and over?.minutes == 12
}

test "a lopsided load rides past a corner and turns back, unless there's room to turn wide" {
  hens = [(Cargo.hens, Side.left)]
  detour = way_in(["...", "#."], hens, :east, (1, 1))
  expect detour?.moves == [:east, :east, :west, :south] and detour?.minutes == 12
  expect way_in([".:.", "#."], hens, :east, (1, 1))?.moves == [:east, :south]
  expect way_in(["..", "#."], hens, :east, (1, 1)) is none
}

test "a load that would topple has a way only to where it is" {
  sofa = [(Cargo.sofa, Side.left)]
  expect way_in(["::"], sofa, :east, (1, 0)) is none
  expect way_in(["::"], sofa, :east, (0, 0))
    == Way { start: Pose { spot: corner, heading: :east }, moves: [], minutes: 0, is_mapped: true }
}

test "the door at the end counts as mapped, and the square before it doesn't" {
  expect way_in(["........"], [], :east, (6, 0))?.is_mapped == true
  expect way_in(["........"], [], :east, (7, 0))?.is_mapped == false
}

test "of two ways that are as quick, the mapped one comes first" {
  (lines, door) = each((["....", ".##.", "...."], (3, 2)), (["...", ".#.", ".#.", "..."], (2, 3)))
  expect way_in(lines, [], each(Direction.east, :south), door)?.is_mapped == true
}

test "a quicker way comes before a mapped one" {
  town = city_from([".....", ".###.", "....."])
  var chart = Chart.new()
  for (x, y) in [(0, 0), (4, 0)] { chart.look_around(town, Spot { x, y }) }
  start = Pose { spot: Spot { x: 0, y: 2 }, heading: :south }
  way = quickest(town, chart, Pile.new(), start, Spot { x: 4, y: 2 })
  expect way?.minutes == 8 and way?.is_mapped == false
}

test "all the quickest ways are one for each heading that they can arrive with" {
  town = city_from(["...", "...", "..."])
  start = Pose { spot: corner, heading: each(Direction.east, :north) }
  found = all_quickest(town, Chart.new(), Pile.new(), start, Spot { x: 1, y: 1 })

  // Facing north, the way that arrives heading east would begin by turning back.
  expect found.map(way => way.last_heading())
    == if start.heading is :east { [Direction.east, :south] } else { [Direction.south] }
}
