import ./helpers/sketch { city_from }

fn seen_from_corner(town: City) -> Chart {
  var chart = Chart.new()
  chart.look_around(town, Spot { x: 0, y: 0 })
  chart
}

test "the rider sees five squares along a lane" {
  chart = seen_from_corner(city_from([".........."]))
  expect chart.has(Spot { x: 5, y: 0 }) and not chart.has(Spot { x: 6, y: 0 })
}

test "the rider sees the mouth of a side lane, but not around the corner or through a wall" {
  chart = seen_from_corner(city_from(["...#.", "##.", "##."]))
  expect chart.has(Spot { x: 2, y: 1 }) and not chart.has(Spot { x: 2, y: 2 })
  expect chart.has(Spot { x: 3, y: 0 }) and not chart.has(Spot { x: 4, y: 0 })
}

test "what's been seen stays on the map" {
  town = city_from(["...................."])
  var chart = seen_from_corner(town)
  expect chart.percent_mapped(town) == 30
  chart.look_around(town, Spot { x: 19, y: 0 })
  expect chart.percent_mapped(town) == 60
}

test "at best, all that's unmapped is open road, but for the map's edge" {
  town = city_from([".3.......", "#c#", "#.#", "#4#"])
  hoped = seen_from_corner(town).best_case(town)
  expect hoped.at(Spot { x: 1, y: 0 }) == :alley(3) and hoped.at(Spot { x: 2, y: 1 }) == :building
  expect hoped.at(Spot { x: 1, y: 3 }) == :avenue and hoped.at(Spot { x: 23, y: 13 }) == :avenue
  (x, y) = each((7, 0), (0, 7), (24, 7), (7, 14))
  expect hoped.at(Spot { x, y }) == :building
}

test "once any of the canal's water is mapped, the rest of its column is a bridge at best" {
  town = city_from(["......~", "......=", "######~"])
  var chart = seen_from_corner(town)
  expect chart.best_case(town).at(Spot { x: 6, y: each(1, 2, 13) }) == :avenue

  chart.look_around(town, Spot { x: 1, y: 0 })
  hoped = chart.best_case(town)
  expect hoped.at(Spot { x: 6, y: 0 }) == :canal and hoped.at(Spot { x: 6, y: 1 }) == :bridge(false)
  for y in 2..=13 { expect hoped.at(Spot { x: 6, y }) == :bridge(true) }
  expect hoped.at(Spot { x: 6, y: 14 }) == :building and hoped.at(Spot { x: 7, y: 2 }) == :avenue
}
