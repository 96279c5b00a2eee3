// Says what each choice would do before it's made: the four ways to ride, or the three places to
// strap an item.
import extra/tui { Frame, Style }
import ./day { Day }
import ./grid { Direction, Turn }
import ./handling { Obstacle }
import ./job { Job }
import ./labels
import ./load_view
import ./palette
import ./pile { Pile, Side }
import ./schedule

const height = 7

table side_arrow(side: Side) -> Str {
  :left  => "←"
  :top   => "↑"
  :right => "→"
}

table turn_text(turn: Turn) -> Text {
  :straight => "straight on"
  :left     => "turn left"
  :right    => "turn right"
  :back     => "turn back (+{schedule.turning_back} min)"
}

// `first_move` is how the followed job's way begins.
pub fn draw_moves(today: Day, first_move: Direction? = none) -> Frame {
  var frame = Frame.new((load_view.width, height))
  place = if today.city.at(today.spot).has_room_to_turn() {
    "Room to turn wide"
  } else {
    "Corners are tight here"
  }

  frame.put(0, 1, place, palette.faint)
  for row, direction in Direction.all {
    (text, style) = match today.verdict(direction) {
      :clear => (move_text(today, direction), palette.plain)
      :tips => ("WILL TIP THE BIKE", palette.alarm)
      :blocked(:no_road) => (obstacle_text(:no_road), palette.faint)
      :blocked(obstacle) => (obstacle_text(obstacle), palette.bad)
    }

    line = "{labels.arrow(direction)} {text}"
    if first_move == direction {
      frame.put(0, 2 + row, "{line} ◂ next", Style { ..palette.way, reverse: true })
    } else {
      frame.put(0, 2 + row, line, style)
    }
  }

  frame
}

fn move_text(today: Day, direction: Direction) -> Text {
  if today.city.at(today.spot.next(direction)) is :bridge(_) {
    "bridge (+{today.minutes_to_ride(direction) - schedule.per_square} min)"
  } else {
    turn_text(today.heading.turn_to(direction))
  }
}

fn obstacle_text(obstacle: Obstacle) -> Text {
  match obstacle {
    :no_road => "no road"
    :too_wide(gap) => "too wide for ↔{gap}"
    :too_tall(headroom) => "too tall for ∩{headroom}"
  }
}

pub fn draw_sides(today: Day, chosen: Side) -> Frame {
  var frame = Frame.new((load_view.width, height))
  for index, side in Side.all {
    load = today.load_with(side)
    row = 1 + 2 * index
    summary = "{side_arrow(side)} {side.name.pad_end(5)} ↔{load.width()} ∩{load.height()}  {labels.lean(load.lean())}"
    frame.put(0, row, summary.pad_end(load_view.width), Style { reverse: side == chosen })
    (drawback, style) = drawback_of(today, load)
    frame.put(2, row + 1, drawback, style)
  }

  frame
}

// What's wrong with a load whose last item is about to be strapped on.
fn drawback_of(today: Day, load: Pile) -> (Text, Style) {
  if handling.obstacle(load, today.city.at(today.spot)) is some(obstacle) {
    return (obstacle_text(obstacle), palette.bad)
  }

  balance = handling.balance(load.lean())
  var drawbacks: List<Text> = match balance {
    :steady => []
    :leans_left | :leans_right => ["lopsided"]
    :toppling => ["topples"]
  }

  newest = load.items[load.items.size - 1]
  var buried = List<Job>()
  for index, item in load.items {
    if load.burying(index).has(newest) { buried.push(item.job) }
  }

  if not buried.is_empty() { drawbacks.push("buries {labels.letters(buried)}") }
  (drawbacks.join(", "), if balance is :toppling { palette.bad } else { palette.caution })
}
