// Small cities, jobs, piles and days for tests.
import ../chart { Chart }
import ../city { City, Terrain }
import ../day { Day }
import ../grid { Spot }
import ../job { Cargo, Job, Tag }
import ../pile { Pile, Side }

// `.` is a lane, `:` an avenue, a digit an alley of that width, and a letter an arch, with `a` for
// a height of 1. `~` is the canal, `=` a lane's bridge and `%` an avenue's. The first character is
// at (0, 0), and everything else is buildings.
pub fn city_from(lines: [Str]) -> City {
  var town = City.new()
  for y, line in lines {
    for x, mark in line.bytes { town.set(Spot { x, y }, terrain_for(mark)) }
  }

  town
}

fn terrain_for(mark: u8) -> Terrain {
  match mark {
    '.' => :lane
    ':' => :avenue
    '~' => :canal
    '=' => :bridge(false)
    '%' => :bridge(true)
    '1'..='9' => :alley(mark - '0')
    'a'..='i' => :arch(mark - 'a' + 1)
    else => :building
  }
}

// A job for $10, due at noon, between two squares in the top row.
pub fn job_for(tag: Tag, cargo: Cargo, from: Int = 0, to: Int = 1) -> Job {
  Job { tag, cargo, from: Spot { x: from, y: 0 }, to: Spot { x: to, y: 0 }, fare: 10, due: 12 * 60 }
}

// The items are tagged A, B, C and so on.
pub fn pile_of(straps: [(Cargo, Side)]) -> Pile {
  var load = Pile.new()
  for index, (cargo, side) in straps {
    load.strap(job_for(Tag.all[index % Tag.all.size], cargo), side)
  }

  load
}

// The bike is at (0, 0), facing north. A is wanted one square to the east, B two squares, and so
// on.
pub fn day_with(lines: [Str], straps: [(Cargo, Side)]) -> Day {
  var today = Day.new(city_from(lines), Chart.new(), Spot { x: 0, y: 0 })
  for index, (cargo, side) in straps {
    today.post(job_for(Tag.all[index], cargo, to: index + 1))
    today.pick_up()
    today.strap(side)
  }

  today
}
