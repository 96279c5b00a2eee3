// Draws the bike from behind, with its measurements and its balance.
import extra/tui { Frame, Style }
import ./handling { Balance, max_lean, open_road }
import ./job { Cargo }
import ./labels
import ./palette
import ./pile { Item, Pile, rack }

pub const width = 28
pub const height = open_road + 4

// Each unit is two cells wide and one tall. The job's letter goes in place of the @.
table picture(cargo: Cargo) -> Str {
  :eggs   => "@ooo"
  :cake   => " ii \n(@~)"
  :hens   => " @°>\n<__)"
  :rice   => "(@:)"
  :gas    => "╓╖\n@║"
  :palm   => "\\/\n)(\n@]"
  :ladder => "├┤\n├┤\n├┤\n@┤"
  :mirror => "╭╮\n//\n@╯"
  :goat   => ",__(°>\n ║@ ║ "
  :telly  => "┌─\\/─┐\n└─@─o┘"
  :granny => "(°°)\n/@ \\\n_||_"
  :carpet => "(@%=%=%=%)"
  :fridge => "┌──┐\n├─'┤\n│@'│\n└──┘"
  :sofa   => "╭┐ · @· · ┌╮\n╰┴───┴┴───┴╯"
}

pub table balance_style(balance: Balance) -> Style {
  :steady                     => palette.good
  :leans_left or :leans_right => palette.caution
  :toppling                   => palette.bad
}

table balance_text(balance: Balance) -> Str {
  :steady      => "Steady"
  :leans_left  => "Tight turns: left only"
  :leans_right => "Tight turns: right only"
  :toppling    => "Any move will tip it!"
}

pub fn draw(load: Pile) -> Frame {
  var frame = Frame.new((width, height))
  for level in 1..=open_road {
    frame.put(
      0,
      open_road - level,
      "{level}",
      if level == load.height() { palette.strong } else { palette.faint },
    )
  }

  // The bike stays in the middle, unless that would cut off one side of the load.
  bounds = load.bounds()
  middle = max(min(width / 2, width - bounds.right), 2 - bounds.left)
  draw_bike(edit frame, middle)

  // Straps show wherever a wide item leaves a gap above the rack.
  for item in load.items.filter(each => each.side is :top) {
    for level in rack.top..item.outline.bottom {
      frame.put(middle - 1, open_road - 1 - level, "┊┊", palette.faint)
    }
  }

  for item in load.items { draw_item(edit frame, item, middle) }

  frame.put(0, open_road, "▔".repeat(width), palette.faint)
  frame.put(
    0,
    open_road + 1,
    "↔{load.width()}  ∩{load.height()}  Lean: {labels.lean(load.lean())}",
    palette.strong,
  )
  draw_lean_gauge(edit frame, open_road + 2, load.lean())
  balance = handling.balance(load.lean())
  frame.put(0, open_road + 3, balance_text(balance), balance_style(balance))
  frame
}

fn draw_bike(edit frame: Frame, middle: Int) {
  frame.put(middle + rack.left, open_road - rack.top, "╒  ╕", palette.strong)
  frame.put(middle + rack.left + 1, open_road - rack.top, "••", palette.bad)
  frame.put(middle + rack.left, open_road - 1, "╰▐▌╯", palette.plain)
}

fn draw_item(edit frame: Frame, item: Item, middle: Int) {
  for row, line in picture(item.job.cargo).replace("@", item.job.tag.letter()).lines() {
    frame.put(
      middle + item.outline.left,
      open_road - item.outline.top + row,
      line,
      palette.job_block(item.job.tag),
    )
  }
}

// Each cell stands for two points of lean, and the last at either end for all that would topple.
fn draw_lean_gauge(edit frame: Frame, row: Int, lean: Int) {
  reach = max_lean / 2 + 1
  needle = lean.sign() * min(lean.abs().ceil_div(2), reach)
  for cell in -reach..=reach {
    style = balance_style(handling.balance(2 * cell))
    frame.put(
      width / 2 + cell,
      row,
      if cell == needle { "█" } else if cell == 0 { "┼" } else { "─" },
      style,
    )
  }
}
