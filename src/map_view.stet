// Draws the city from above. Each square is two cells wide.
import extra/tui { Frame, Style }
import ./city { Terrain }
import ./day { Day }
import ./grid { Direction, Spot }
import ./handling
import ./palette
import ./pile { Pile }

pub const width = 2 * city.columns

const fog: (Text, Style) = ("░░", Style { color: :numbered(238) })
const bike_style = Style { bold: true, reverse: true }

// These are dull, so that jobs and warnings stand out.
const roof_colors: [u8; 4] = [95, 60, 101, 59]

table bike_mark(heading: Direction) -> Str {
  :north => "/\\"
  :east  => "=>"
  :south => "\\/"
  :west  => "<="
}

// The signs are colored by whether `load` would fit them.
pub fn draw(today: Day, load: Pile) -> Frame {
  var frame = Frame.new((width, city.rows))
  for spot in city.spots() {
    (text, style) = if today.chart.has(spot) {
      terrain_mark(today.city.at(spot), spot, load)
    } else {
      fog
    }

    mark(edit frame, spot, text, style)
  }

  for job in today.open_jobs() {
    if today.offers.has(job) {
      mark(edit frame, job.from, "+{job.tag.letter()}", palette.job_block(job.tag))
      mark(edit frame, job.to, "⌂{job.tag.name}", palette.job_text(job.tag))
    } else {
      mark(edit frame, job.to, "⌂{job.tag.letter()}", palette.job_block(job.tag))
    }
  }

  for direction in Direction.all {
    if today.ground.is_empty() and today.verdict(direction) is :tips {
      mark(edit frame, today.spot.next(direction), "!!", palette.alarm)
    }
  }

  mark(edit frame, today.spot, bike_mark(today.heading), bike_style)
  frame
}

fn mark(edit frame: Frame, spot: Spot, text: Str, style: Style) {
  frame.put(2 * spot.x, spot.y, text, style)
}

fn terrain_mark(terrain: Terrain, spot: Spot, load: Pile) -> (Text, Style) {
  match terrain {
    :building => ("██", Style { color: :numbered(roof_color(spot)) })
    :canal => ("≈≈", Style { color: :numbered(117), background: :numbered(24) })
    :avenue => ("··", palette.faint)
    :lane => ("  ", palette.plain)
    :alley(gap) => ("↔{gap}", sign_style(terrain, load))
    :arch(headroom) => ("∩{headroom}", sign_style(terrain, load))
  }
}

fn sign_style(terrain: Terrain, load: Pile) -> Style {
  if handling.obstacle(load, terrain) is none { palette.good } else { palette.alarm }
}

// Neighboring squares share a color, so that they look like one house.
fn roof_color(spot: Spot) -> u8 {
  (across, down) = (spot.x / 3, spot.y / 2)
  roof_colors[(across * across + 3 * down + across * down) % roof_colors.size]
}
