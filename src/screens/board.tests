// What each job's row says: its fare, its deadline and its time.
import extra/tui { Style }
import ../app { App }
import ../helpers/city_seven {
  idle_morning, second_picked_up, sofa_aboard, sofa_at_dusk, third_picked_up, three_high,
}
import ../helpers/screen { press }
import ../job { Tag }

test "each of the morning's jobs has a fare and a deadline" {
  var game = App.new(7)
  screen = press(edit game, "")
  expect Tag.all.map(tag => "{screen.fare(tag)} {screen.deadline(tag)}") == [
    "$32 by 11:50", "$18 by 10:50", "$10 by 12:20", "$14 by 11:50", "$11 by 12:00", "$17 by 12:20",
  ]
}

test "a deadline turns yellow 30 minutes before it" {
  var game = App.new(7)
  before = press(edit game, "{sofa_aboard}{"r ".repeat(12)}d")
  expect before.clock() == "10:18" and before.title(:b) == "B granny"
  expect before.deadline(:b) == "by 10:50" and before.deadline_style(:b) == Style {}
  after = press(edit game, "d")
  expect after.clock() == "10:20" and after.deadline_style(:b) == Style { color: :yellow }
  expect after.deadline(:a) == "by 11:50" and after.deadline_style(:a) == Style {}
}

test "each of the morning's jobs has a time" {
  var game = App.new(7)
  screen = press(edit game, "")
  expect screen.times() == ["08:40?", "09:08?", "09:04?", "09:12?", "08:36?", "08:52?"]
  expect not Tag.all.any(tag => screen.has_red_time(tag))
}

test "the times follow the chosen side, and one that's too wide and lopsided leaves no way" {
  var game = App.new(7)
  top = press(edit game, second_picked_up)
  expect top.clock() == "08:20" and top.time(:e) == "09:22?" and top.time(:f) == "09:08?"
  right = press(edit game, "d")
  expect right.time(:e) == "09:36?" and right.time(:f) == "09:32?"
  left = press(edit game, "a")
  expect left.time(:e) == "no way"
    and left.time(:f) == "no way"
    and not left.contains("will tip it")
}

test "a time includes the digging that the chosen side would add" {
  var game = App.new(7)
  top = press(edit game, third_picked_up)
  expect top.clock() == "08:56" and top.time(:e) == "09:20"
  expect press(edit game, each("a", "d")).time(:e) == "09:10"
}

test "a time is red if it's after that job's deadline" {
  var game = App.new(7)
  screen = press(edit game, idle_morning)
  expect screen.clock() == "11:44" and screen.time(:a) == "12:32?" and screen.time(:b) == "12:48?"
  expect screen.has_red_time(:a) and not screen.has_red_time(:b)
}

test "a time can pass closing time" {
  var game = App.new(7)
  screen = press(edit game, sofa_at_dusk)
  expect screen.clock() == "17:48" and screen.time(:a) == "18:04" and screen.time(:e) == "no way"
  expect screen.has_red_time(:a) and screen.has_red_time(:e)
}

test "a way goes round by land when that's quicker than over the canal and back" {
  var game = App.new(7)
  screen = press(edit game, "dddd{"\t".repeat(6)}")
  expect screen.marked_rows() == "F"
    and screen.time(:f) == "09:20?"
    and screen.marked_moves() == "←"
}

test "a waiting job's time counts a bridge on the way to it, and one on the way back" {
  var game = App.new(1)
  expect press(edit game, "").time(:e) == "09:08?"
  there = press(edit game, "{"\t".repeat(5)}g")
  expect there.message() == "Space picks up the goat (E)."
  expect there.clock() == "08:20" and there.time(:e) == "09:12?"
}

test "times count no bridge until the canal comes into sight" {
  var game = App.new(2)
  for keys in ["", "a"] {
    screen = press(edit game, keys)
    expect not screen.contains("≈") and screen.time(:d) == "09:08?"
  }

  sighted = press(edit game, "a")
  expect sighted.clock() == "08:04" and sighted.contains("≈")
  expect sighted.time(:d) == "09:24?" and sighted.time(:f) == "09:00?"
}

test "a waiting job's time counts turning back at its door" {
  var game = App.new(603)
  start = press(edit game, "aaaaaaaass  wwddddddddddssddssdd {"\t".repeat(6)}")
  expect start.clock() == "09:20" and start.fare_and_time(:f) == ("$15", "11:04")
  expect start.has_red_time(:f)
  there = press(edit game, "g")
  expect there.clock() == "10:16" and there.time(:f) == "11:04"
  delivered = press(edit game, "  g ")
  expect delivered.clock() == "11:04" and delivered.message() == "Delivered the goat late for $7."
}

test "with cargo aboard, a waiting job's time has a ?, and g still rides to its door" {
  var game = App.new(395)
  expect press(edit game, "ssssssaaaa  \t").time(:a) == "09:24?"
  there = press(edit game, "g")
  expect there.clock() == "08:44" and there.message() == "Space picks up the sofa (A)."
}

test "a waiting job's time has a ? while I'm choosing a side for the first item" {
  var game = App.new(395)
  expect press(edit game, "ssssssaaaa ").time(:a) == "09:24?"
  expect press(edit game, "x").time(:a) == "09:24"
}

test "a row says $0 if I'd reach its address at 18:00 or later" {
  var game = App.new(7)
  dusk = press(edit game, "{sofa_aboard}ddddwwddwwwwdadadad{"r ".repeat(51)}")
  expect dusk.clock() == "17:48" and dusk.fare_and_time(:a) == ("$16", "17:50")
  expect dusk.fare_and_time(:d) == ("$0", "18:18?") and dusk.fare_and_time(:c) == ("$12", "no way")
  expect press(edit game, "r ").fare_and_time(:a) == ("$0", "18:00")
}

test "a row says $0 if I'd reach its door after the deadline, but not on that minute" {
  var game = App.new(7)
  screen = press(edit game, idle_morning)
  expect screen.clock() == "11:44" and screen.fare_and_time(:c) == ("$10", "12:52?")
  expect screen.fare_and_time(:a) == ("$0", "12:32?")
    and screen.fare_and_time(:d) == ("$0", "12:56?")
  expect press(edit game, "ad").fare_and_time(:e) == ("$11", "12:32?")
}

test "digging that runs past 18:00 doesn't make a row say $0" {
  var game = App.new(7)
  dusk = press(edit game, "{three_high}{"r ".repeat(53)}")
  expect dusk.clock() == "17:46" and dusk.fare_and_time(:e) == ("$5", "18:10")
  var later = copy game
  expect press(edit game, "aa ").contains("The day's fares came to $5.")
  expect press(edit later, "r ").fare_and_time(:e) == ("$0", "18:20")
}
