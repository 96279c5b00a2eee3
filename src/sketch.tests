// Small cities for tests, drawn as text.
import ./city { City, Terrain }
import ./grid { Spot }

// `.` is a lane, `:` an avenue, a digit an alley of that width, and a letter an arch, with `a` for
// a height of 1. The first character is at (0, 0), and everything else is buildings.
pub fn city_from(lines: [Str]) -> City {
  var town = City.new()
  for y, line in lines {
    for x, mark in line.bytes { town.set(Spot { x, y }, terrain_for(mark)) }
  }

  town
}

fn terrain_for(mark: u8) -> Terrain {
  match mark {
    '.' => :lane
    ':' => :avenue
    '1'..='9' => :alley(mark - '0')
    'a'..='i' => :arch(mark - 'a' + 1)
    else => :building
  }
}
