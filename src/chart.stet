// The part of the city that the rider has seen.
import ./city { City }
import ./grid { Direction, Spot }

// How many squares the rider can see along a straight road.
const sight = 5

pub type Chart { seen: Set<Spot> }

pub fn Chart.new() -> Chart { Chart { seen: Set() } }

pub fn Chart.has(self, spot: Spot) -> Bool { @seen.has(spot) }

// Adds what can be seen from a spot: the roads that run straight from it, and what lines them.
pub fn Chart.look_around(edit self, town: City, from: Spot) {
  for direction in Direction.all {
    var spot = from
    for _ in 0..sight {
      @add_with_neighbors(spot)
      spot = spot.next(direction)
      if not town.at(spot).is_road() { break }
    }
  }
}

fn Chart.add_with_neighbors(edit self, center: Spot) {
  for dy in -1..=1 {
    for dx in -1..=1 { @seen.add(Spot { x: center.x + dx, y: center.y + dy }) }
  }
}

// The best that the city could turn out to be: all that's unmapped is open road with room to turn
// wide, except on the map's edge. The canal is straight, so in line with its water that's a bridge.
pub fn Chart.best_case(self, town: City) -> City {
  claim every spot: Spot {
    result.at(spot)
      == if @has(spot) {
        town.at(spot)
      } else if not (1 <= spot.x <= 23 and 1 <= spot.y <= 13) {
        :building
      } else if @knows_canal_at(town, spot.x) {
        :bridge(true)
      } else {
        :avenue
      }
  }

  has_canal = List.filled_by(city.columns, x => @knows_canal_at(town, x))
  City.of(spot => {
    if @has(spot) { return town.at(spot) }
    if not city.is_within_edge(spot) { return :building }
    if has_canal[spot.x] { :bridge(true) } else { :avenue }
  })
}

fn Chart.knows_canal_at(self, town: City, x: Int) -> Bool {
  claim result == any y in 0..15 { @has(Spot { x, y }) and town.at(Spot { x, y }) is :canal }

  for y in 0..city.rows {
    if town.at(Spot { x, y }) is :canal and @has(Spot { x, y }) { return true }
  }

  false
}

pub fn Chart.percent_mapped(self, town: City) -> Int {
  roads = city.spots().filter(spot => town.at(spot).is_road())
  100 * roads.count(spot => @has(spot)) / roads.size
}
