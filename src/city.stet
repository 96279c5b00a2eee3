// The city's squares, and what kind of passage each one is.
import ./grid { Spot }

// The whole map fits on a terminal of 80 by 24, beside the load.
pub const columns = 25
pub const rows = 15

// A width or a height, in the units that the signs use. Each is one digit on the map.
pub type Gauge = Int where 1 <= it <= 9

pub type Terrain =
  | building
  | canal
  | avenue
  | lane
  | alley(width: Gauge)
  | arch(height: Gauge)
  | bridge(is_avenue: Bool)

pub fn Terrain.is_road(self) -> Bool { self is not :building | :canal }

pub fn Terrain.has_room_to_turn(self) -> Bool { self is :avenue | :bridge(true) }

pub type City { squares: List<Terrain> } where squares.size == columns * rows

// Returns a city that's all buildings.
pub fn City.new() -> City {
  City { squares: List.filled(columns * rows, Terrain.building) }
}

pub fn City.of(terrain_at: fn(Spot) -> Terrain) -> City {
  City { squares: spots().map(terrain_at) }
}

pub fn is_inside(spot: Spot) -> Bool { 0 <= spot.x < columns and 0 <= spot.y < rows }

// No city has a road on the outermost squares of the map.
pub fn is_within_edge(spot: Spot) -> Bool { 0 < spot.x < columns - 1 and 0 < spot.y < rows - 1 }

// Beyond the map's edge there are only buildings.
pub fn City.at(self, spot: Spot) -> Terrain {
  if is_inside(spot) { @squares[spot.y * columns + spot.x] } else { :building }
}

pub fn City.set(edit self, spot: Spot, terrain: Terrain) {
  require is_inside(spot)

  claim every other: Spot {
    @at(other) == if other == spot { terrain } else { (old self).at(other) }
  }

  @squares[spot.y * columns + spot.x] = terrain
}

pub fn spots() -> List<Spot> {
  List.filled_by(columns * rows, index => Spot { x: index % columns, y: index / columns })
}

// Streets cross only where both coordinates are odd.
pub fn junctions() -> List<Spot> { spots().filter(spot => spot.x % 2 == 1 and spot.y % 2 == 1) }
