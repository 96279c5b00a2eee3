// Draws the city from above. Each square is two cells wide.
import extra/tui { Frame, Style }
import ./city { Terrain }
import ./day { Day }
import ./grid { Direction, Spot }

pub const width = 2 * city.columns

const fog: (Text, Style) = ("░░", Style { color: :numbered(238) })
const roof_colors: [u8; 4] = [95, 131, 137, 138]

table bike_mark(heading: Direction) -> Str {
  :north => "/\\"
  :east  => "=>"
  :south => "\\/"
  :west  => "<="
}

pub fn draw(today: Day) -> Frame {
  var frame = Frame.new((width, city.rows))
  for spot in city.spots() {
    (mark, style) = if today.chart.has(spot) {
      terrain_mark(today.city.at(spot), spot)
    } else {
      fog
    }

    frame.put(2 * spot.x, spot.y, mark, style)
  }

  bike_style = Style { bold: true, reverse: true }
  frame.put(2 * today.spot.x, today.spot.y, bike_mark(today.heading), bike_style)
  frame
}

fn terrain_mark(terrain: Terrain, spot: Spot) -> (Text, Style) {
  sign = Style { color: :green }
  match terrain {
    :building => ("██", Style { color: :numbered(roof_color(spot)) })
    :canal => ("≈≈", Style { color: :numbered(117), background: :numbered(24) })
    :avenue => ("··", Style { dim: true })
    :lane => ("  ", Style {})
    :alley(gap) => ("↔{gap}", sign)
    :arch(headroom) => ("∩{headroom}", sign)
  }
}

// Neighboring squares share a color, so that they look like one house.
fn roof_color(spot: Spot) -> u8 {
  (across, down) = (spot.x / 3, spot.y / 2)
  roof_colors[(across * across + 3 * down + across * down) % roof_colors.size]
}
