// Draws the city from above. Each square is two cells wide.
import extra/tui { Frame, Style }
import ./city { Terrain }
import ./day { Day }
import ./grid { Direction, Spot }
import ./handling
import ./job { Job }
import ./labels
import ./palette
import ./pile { Pile }
import ./ways { Way }

pub const width = 2 * city.columns

const fog: (Text, Style) = ("░░", Style { color: :numbered(238) })
const bike_style = Style { bold: true, reverse: true }

// These are dull, so that jobs and warnings stand out.
const roof_colors: [u8; 4] = [95, 60, 101, 59]

table bike_mark(heading: Direction) -> Str {
  :north => "/\\"
  :east  => "=>"
  :south => "\\/"
  :west  => "<="
}

// The signs are colored by whether `load` would fit them.
pub fn draw(today: Day, load: Pile, way: Way? = none) -> Frame {
  var frame = Frame.new((width, city.rows))
  for spot in city.spots() {
    (text, style) = if today.chart.has(spot) {
      terrain_mark(today.city.at(spot), spot, load)
    } else {
      fog
    }

    mark(edit frame, spot, text, style)
  }

  if way is some(drawn) { draw_way(edit frame, today, load, drawn) }
  on_way = way.map(drawn => drawn.squares()) else []
  for job in today.open_jobs() {
    for (spot, text, style) in door_marks(today, job) {
      mark(edit frame, spot, text, Style { ..style, underline: on_way.has(spot) })
    }
  }

  for direction in Direction.all {
    if today.ground.is_empty() and today.verdict(direction) is :tips {
      mark(edit frame, today.spot.next(direction), "!!", palette.alarm)
    }
  }

  mark(edit frame, today.spot, bike_mark(today.heading), bike_style)
  frame
}

// Open road gets an arrow in its first cell. Signs, bridges and fog stay, and are underlined.
fn draw_way(edit frame: Frame, today: Day, load: Pile, way: Way) {
  // Where the way doubles back, the earlier move is drawn last.
  for index, spot in reverse way.squares() {
    onward = way.moves.get(index + 1) else continue
    if not today.chart.has(spot) {
      mark(edit frame, spot, fog.0, Style { ..palette.way, underline: true })
    } else if today.city.at(spot) is :avenue | :lane {
      mark(edit frame, spot, labels.arrow(onward), palette.way)
    } else {
      (text, style) = terrain_mark(today.city.at(spot), spot, load)
      mark(edit frame, spot, text, Style { ..style, underline: true })
    }
  }
}

fn door_marks(today: Day, job: Job) -> List<(Spot, Text, Style)> {
  (letter, block) = (job.tag.letter(), palette.job_block(job.tag))
  if not today.offers.has(job) { return [(job.to, "⌂{letter}", block)] }
  [(job.from, "+{letter}", block), (job.to, "⌂{job.tag.name}", palette.job_text(job.tag))]
}

fn mark(edit frame: Frame, spot: Spot, text: Str, style: Style) {
  frame.put(2 * spot.x, spot.y, text, style)
}

fn terrain_mark(terrain: Terrain, spot: Spot, load: Pile) -> (Text, Style) {
  match terrain {
    :building => ("██", Style { color: :numbered(roof_color(spot)) })
    :canal => ("≈≈", Style { color: :numbered(117), background: :numbered(24) })
    :bridge(_) => ("##", Style { color: :numbered(230), background: :numbered(24) })
    :avenue => ("··", palette.faint)
    :lane => ("  ", palette.plain)
    :alley(gap) => ("↔{gap}", sign_style(terrain, load))
    :arch(headroom) => ("∩{headroom}", sign_style(terrain, load))
  }
}

fn sign_style(terrain: Terrain, load: Pile) -> Style {
  if handling.obstacle(load, terrain) is none { palette.good } else { palette.alarm }
}

// Neighboring squares share a color, so that they look like one house.
fn roof_color(spot: Spot) -> u8 {
  (across, down) = (spot.x / 3, spot.y / 2)
  roof_colors[(across * across + 3 * down + across * down) % roof_colors.size]
}
