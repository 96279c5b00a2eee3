// The pages of text that cover the game: how to play, and the day's results.
import extra/tui { Frame, Run }
import ./app { App }
import ./handling { max_lean, max_steady_lean }
import ./palette
import ./schedule
import ./wording

const help_text = """
  You ride a motorbike taxi, and you carry whatever people want moved. Earn all
  you can by {schedule.time_text(schedule.closing)}. The way to do that is to take several jobs at once.
  Strap each pickup to the left, right or top of the pile. The top makes it
  taller and buries things. A side makes it wider, and makes it lean.
  Digging   To unload something, you lift off all that rests on it or hangs
            from it, at {schedule.per_item_lifted} minutes an item. Riding a square takes {schedule.per_square}.
  Leaning   Past a lean of {max_steady_lean}, you can only turn tightly toward the heavy side.
            Past {max_lean}, any move tips the bike. You're always warned first.
  Bridges   Riding onto a bridge (##) takes {schedule.per_bridge} more minutes, whatever your load.
  Fares     A late delivery pays half. A spill breaks anything fragile. A row
            says $0 if you'd miss the pickup, or not be at the address by {schedule.time_text(schedule.last_minute)}.
  Times     When you'd deliver each job if you went now, highlighted if late. A ?
            means the way isn't all mapped, or it's a pickup and you have cargo.
  """

// The help starts below the heading. The legend and the keys follow its text, side by side.
const help_top = 1
const margin = 1
const key_column = 41
const meaning_column = 49

pub fn draw_help(edit frame: Frame) {
  lines = help_text.lines()
  for row, line in lines { frame.put(margin, help_top + row, line, palette.plain) }
  lists_top = help_top + lines.size
  legend = [
    (Run { text: "+A", style: palette.job_block(:a) }, "pick up job A here"),
    (Run { text: "⌂A", style: palette.job_block(:a) }, "deliver it here (⌂a until then)"),
    (Run { text: "↔4", style: palette.good }, "an alley, for loads up to 4 wide"),
    (Run { text: "∩5", style: palette.good }, "an arch, for loads up to 5 high"),
    (Run { text: "∩3", style: palette.alarm }, "your load won't fit"),
    (Run { text: "··", style: palette.faint }, "room to turn wide, either way"),
    (Run { text: "!!", style: palette.alarm }, "riding there would tip the bike"),
    (Run { text: "░░", style: palette.faint }, "not mapped yet"),
    (Run { text: "→→", style: palette.way }, "the way for the job that you follow"),
  ]
  for row, (mark, meaning) in legend {
    frame.put_row(margin, lists_top + row, [mark, Run { text: " {meaning}" }])
  }

  keys = [
    ("arrows", "ride, or choose a side"),
    ("", "(or WASD, or HJKL)"),
    ("Space", "pick up, strap on or deliver"),
    ("Tab", "follow a job, or while packing,"),
    ("", "strap another item first"),
    ("g", "go to its door, by a mapped way"),
    ("r", "lift off the newest item"),
    ("x", "leave an item behind"),
    ("?, q", "show this page, quit"),
  ]
  for row, (key, meaning) in keys {
    frame.put(key_column, lists_top + row, key, palette.strong)
    frame.put(meaning_column, lists_top + row, meaning, palette.plain)
  }

  frame.put(margin, frame.rows - 1, "Press Space to ride.", palette.strong)
}

const receipts_per_column = 12

// This includes a space after a late one. Three columns fill the screen, with no margin.
const receipt_width = 27

// The tests' robot, which heads for the nearest door, makes about $140 with one job at a time, and
// $175 with three.
table verdict(earnings: Int) -> Str {
  0         => "It was a nice day for a ride."
  1..=69    => "That nearly covers the petrol."
  70..=119  => "That's petrol and a bowl of noodles."
  120..=169 => "An honest day's work. Could you have carried more at once?"
  170..=219 => "People have started asking for you by name."
  else      => "They'll be telling stories about that pile for years."
}

pub fn draw_results(edit frame: Frame, game: App) {
  today = game.day
  frame.put(0, 2, "The day's fares came to ${today.earnings()}.", palette.strong)
  frame.put(0, 3, verdict(today.earnings()), palette.good)
  for index, delivery in today.deliveries {
    is_late = delivery.is_late()
    paid = "${delivery.paid}".pad_start(3)
    line = "{schedule.time_text(delivery.time)} {delivery.job.cargo.title.pad_end(11)} {paid}{if is_late { " late" } else { "" }}"
    frame.put(
      receipt_width * (index / receipts_per_column),
      5 + index % receipts_per_column,
      line,
      if is_late { palette.caution } else { palette.plain },
    )
  }

  undelivered = today.load.items.size + today.ground.size
  frame.put(
    0,
    18,
    "Delivered {today.deliveries.size}   Still with you {undelivered}   Missed or lost {today.lost.size}   Spills {today.spills}",
    palette.plain,
  )
  if game.past_earnings.max() is some(best) {
    frame.put(0, 19, "Your best day before this one paid ${best}.", palette.plain)
  }

  frame.put(0, 21, "Tomorrow there'll be new jobs, and you'll remember the streets.", palette.faint)
  if game.question is not none {
    (question, style) = wording.message(game)
    frame.put(0, frame.rows - 2, question, style)
  }

  frame.put(0, frame.rows - 1, wording.keys(game), palette.faint)
}
