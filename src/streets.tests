import ./handling
import ./pile { Pile }

fn city_of(seed: u32) -> City {
  var rng = random.new(seed)
  lay_out(edit rng)
}

test "every road can be reached from the depot" (seed: u32) {
  town = city_of(seed)
  var reached = Set.of([depot]), pending: List<Spot> = [depot]
  while pending.pop() is some(spot) {
    for direction in Direction.all {
      next = spot.next(direction)
      if town.at(next).is_road() and not reached.has(next) {
        reached.add(next)
        pending.push(next)
      }
    }
  }

  for y in 0..rows {
    for x in 0..columns {
      expect town.at(Spot { x, y }).is_road() == reached.has(Spot { x, y })
    }
  }
}

test "every road has room for an empty bike" (seed: u32) {
  town = city_of(seed)
  expect city.spots().all(spot => {
    town.at(spot).is_road() == (handling.obstacle(Pile.new(), town.at(spot)) is none)
  })
}

test "no junction is an alley or an arch" (seed: u32) {
  town = city_of(seed)
  expect city.junctions().all(spot => town.at(spot) is :lane | :avenue)
}

test "the map's edge is never road" (seed: u32) {
  town = city_of(seed)
  edge = city.spots().filter(spot => spot.x is 0 | 24 or spot.y is 0 | 14)
  expect edge.all(spot => not town.at(spot).is_road() and not city.is_within_edge(spot))
}

test "the canal runs from top to bottom, and just the roads in its column are bridges" (seed: u32) {
  town = city_of(seed)
  canal_x = if town.at(Spot { x: 6, y: 0 }) is :canal { 6 } else { 18 }
  for spot in city.spots() {
    expect (town.at(spot) is :canal | :bridge(_)) == (spot.x == canal_x)
    expect (town.at(spot) is :bridge(true)) == (spot == Spot { x: canal_x, y: depot.y })
  }
}

test "a seed always gives the same city, and another seed another" {
  expect city_of(1) == city_of(1) and city_of(1) != city_of(2)
}
