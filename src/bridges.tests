// Bridges, as a player sees them.
import extra/tui { Frame }
import ./app { App }
import ./following { clock, hung_on_the_left, marked_moves, marked_rows, message, press, times }

fn cells(screen: Frame, column: Int, row: Int, width: Int) -> Text {
  line = screen.text().lines()[row].char_list()
  line[column..].first_items(width).map(each => "{each}").join("")
}

// What the map shows that many squares east of the bike.
fn square_east(screen: Frame, game: App, squares: Int) -> Text {
  cells(screen, 2 * (game.day.spot.x + squares), 1 + game.day.spot.y, 2)
}

fn moves(screen: Frame) -> List<Text> { [16, 17, 18, 19].map(row => cells(screen, 52, row, 28)) }

test "a mapped bridge is drawn, and the morning's fares and deadlines are as they were" {
  var game = App.new(7)
  screen = press(edit game, "")
  expect square_east(screen, game, 5) == "##"
  expect [16, 17, 18, 19, 20, 21].map(row => cells(screen, 20, row, 12)) == [
    "$32 by 11:50", "$18 by 10:50", "$10 by 12:20", "$14 by 11:50", "$11 by 12:00", "$17 by 12:20",
  ]
}

test "riding onto a bridge takes what the list of moves says, and riding off the usual time" {
  var game = App.new(7)
  bank = press(edit game, "dddd")
  expect clock(bank) == "08:08" and moves(bank)[1] == "→ bridge (+8 min)"
  bridge = press(edit game, "d")
  expect clock(bridge) == "08:18" and square_east(bridge, game, 0) == "=>"
  expect moves(bridge) == ["↑ no road", "→ straight on", "↓ no road", "← turn back (+4 min)"]
  refused = press(edit game, "w")
  expect clock(refused) == "08:18" and message(refused) == "There's no road that way."
  far_bank = press(edit game, "d")
  expect clock(far_bank) == "08:20" and moves(far_bank)[3] == "← bridge (+12 min)"
  expect clock(press(edit game, "a")) == "08:34" and clock(press(edit game, "a")) == "08:36"
}

test "a way goes round by land when that's quicker than over the canal and back" {
  var game = App.new(7)
  screen = press(edit game, "dddd{"\t".repeat(6)}")
  expect marked_rows(screen) == "F" and times(screen)[5] == "09:20?" and marked_moves(screen) == "←"
}

test "a way over a bridge underlines it, and g delivers at the time that was shown" {
  var game = App.new(7)
  expect times(press(edit game, hung_on_the_left))[3] == "09:28?"
  there = press(edit game, "{"\t".repeat(5)}g")
  expect message(there) == "Space picks up the cake (E)."
  expect clock(there) == "09:08" and times(there)[3] == "09:28"
  screen = press(edit game, "\t".repeat(6))
  expect marked_rows(screen) == "D" and square_east(screen, game, 3) == "##"
  expect screen.runs()[1 + game.day.spot.y].any(run => run.text == "##" and run.style.underline)
  delivered = press(edit game, "g ")
  expect clock(delivered) == "09:28" and message(delivered) == "Delivered the mirror for $14."
}

test "a spill toward a bridge costs what any other does, and turning it down nothing" {
  var game = App.new(7)
  screen = press(edit game, "dd  wwwwddss a ww")
  start = game.day
  expect clock(screen) == "08:28" and start.city.at(start.spot.next(:east)) is :bridge(_)
  expect square_east(screen, game, 1) == "!!" and moves(screen)[1] == "→ WILL TIP THE BIKE"
  expect clock(press(edit game, "dn")) == "08:28"
  expect message(press(edit game, "d")).contains("That costs 40 min, and breaks E.")
  expect clock(press(edit game, "y")) == "09:08" and game.day.spot == start.spot
}

test "a waiting job's time counts a bridge on the way to it, and one on the way back" {
  var game = App.new(1)
  expect times(press(edit game, ""))[4] == "09:08?"
  there = press(edit game, "{"\t".repeat(5)}g")
  expect message(there) == "Space picks up the goat (E)."
  expect clock(there) == "08:20" and times(there)[4] == "09:12?"
}

test "times count no bridge until the canal comes into sight" {
  var game = App.new(2)
  for keys in ["", "a"] {
    screen = press(edit game, keys)
    expect not screen.text().contains("≈") and times(screen)[3] == "09:08?"
  }

  sighted = press(edit game, "a")
  expect clock(sighted) == "08:04" and sighted.text().contains("≈")
  expect times(sighted)[3] == "09:24?" and times(sighted)[5] == "09:00?"
}

test "the help explains bridges, with nothing cut off" {
  var game = App.new(7)
  help = press(edit game, "?").text()
  expect help.contains("Riding onto a bridge (##) takes 8 more minutes, whatever your load.\n")
  expect help.lines()[23] == " Press Space to ride."
}
