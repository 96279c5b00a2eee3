// Lays out a city: two avenues that cross, a canal, a few markets and a tangle of lanes.
import random { Rng }
import ./city { City, Terrain, columns, rows }
import ./grid { Direction, Spot }

// Where the avenues cross, and each day starts.
pub const depot = Spot { x: 13, y: 7 }

const markets = 3

// The chance that two junctions get a lane although there's already a way between them.
const shortcut_chance = 0.42
const extra_bridge_chance = 0.15

// The square between two neighboring junctions.
data Link { from: Spot, between: Spot, to: Spot }

// Every road in the result can be reached from the depot by an empty bike.
pub fn lay_out(edit rng: Rng) -> City {
  var town = City.new()
  canal_x = if rng.chance(0.5) { 6 } else { 18 }
  for y in 0..rows { town.set(Spot { x: canal_x, y }, :canal) }
  for junction in city.junctions() { town.set(junction, :lane) }
  pave(edit town, Spot { x: 3, y: depot.y }, Spot { x: columns - 4, y: depot.y })
  pave(edit town, Spot { x: depot.x, y: 3 }, Spot { x: depot.x, y: rows - 4 })

  var corners = city.junctions().filter(spot => has_room_for_market(spot, canal_x))
  for corner in rng.sample(corners, markets) {
    pave(edit town, corner, Spot { x: corner.x + 2, y: corner.y + 2 })
  }

  open_lanes(edit town, edit rng)
  build_bridges(edit town, canal_x)
  town
}

// Every road in the canal's column is a bridge.
fn build_bridges(edit town: City, canal_x: Int) {
  for y in 0..rows {
    spot = Spot { x: canal_x, y }
    if town.at(spot).is_road() { town.set(spot, :bridge(town.at(spot) is :avenue)) }
  }
}

fn has_room_for_market(corner: Spot, canal_x: Int) -> Bool {
  is_off_avenues = (corner.x + 1 - depot.x).abs() > 1 and (corner.y + 1 - depot.y).abs() > 1
  is_off_avenues and corner.x + 1 != canal_x and corner.x + 2 < columns and corner.y + 2 < rows
}

fn pave(edit town: City, north_west: Spot, south_east: Spot) {
  for y in north_west.y..=south_east.y {
    for x in north_west.x..=south_east.x { town.set(Spot { x, y }, :avenue) }
  }
}

// Kruskal's algorithm joins every junction, and some links that it would skip become shortcuts.
fn open_lanes(edit town: City, edit rng: Rng) {
  var links = all_links()
  rng.shuffle(edit links)
  links.sort_by(link => not town.at(link.between).is_road())

  // Two junctions have the same district once there's a way between them.
  var districts = Map.of(city.junctions(), spot => (spot, spot))
  for link in links {
    (kept, merged) = (districts[link.from], districts[link.to])
    is_needed = kept != merged
    match town.at(link.between) {
      :canal => if is_needed or rng.chance(extra_bridge_chance) { town.set(link.between, :lane) }
      :building => if is_needed or rng.chance(shortcut_chance) {
        town.set(link.between, random_passage(edit rng))
      }
      else => {}
    }

    if is_needed {
      for junction in city.junctions() {
        if districts[junction] == merged { districts[junction] = kept }
      }
    }
  }
}

fn all_links() -> List<Link> {
  var links = List<Link>()
  for from in city.junctions() {
    for direction in [Direction.east, :south] {
      between = from.next(direction)
      to = between.next(direction)
      if city.is_inside(to) { links.push(Link { from, between, to }) }
    }
  }

  links
}

fn random_passage(edit rng: Rng) -> Terrain {
  match rng.below(100) {
    0..=16 => :alley(rng.between(3, 6))
    17..=35 => :arch(rng.between(3, 7))
    else => :lane
  }
}
