// What the board promises, and whether the player then gets it.
import extra/tui { Frame }
import ./app { App }
import ./following { clock, hung_on_the_left, marked_rows, message, press, red_times, times }

// The fare and the time in a row of the board, where A's is 0.
pub fn fare_and_time(screen: Frame, row: Int) -> (Text, Text) {
  fare = screen.text().lines()[16 + row].char_list()[20..23].map(each => "{each}").join("")
  (copy fare.trim(), times(screen)[row])
}

test "a waiting job's time counts turning back at its door" {
  var game = App.new(603)
  start = press(edit game, "aaaaaaaass  wwddddddddddssddssdd {"\t".repeat(6)}")
  expect clock(start) == "09:20" and fare_and_time(start, 5) == ("$15", "11:04")
  expect red_times(start).has('F')
  there = press(edit game, "g")
  expect clock(there) == "10:16" and times(there)[5] == "11:04"
  delivered = press(edit game, "  g ")
  expect clock(delivered) == "11:04" and message(delivered) == "Delivered the goat late for $7."
}

test "of two ways to a door that are as quick, g takes the one that makes the trip quicker" {
  var game = App.new(79)
  expect times(press(edit game, "wwwwwwddddddss{"\t".repeat(6)}"))[5] == "09:16"
  expect game.followed_way()?.moves.last() == :south
  expect clock(press(edit game, "g")) == "08:48" and game.day.heading == :south
  delivered = press(edit game, "  g ")
  expect clock(delivered) == "09:16" and message(delivered).starts_with("Delivered the television")
}

test "with cargo aboard, a waiting job's time has a ?, and g still rides to its door" {
  var game = App.new(395)
  expect times(press(edit game, "ssssssaaaa  \t"))[0] == "09:24?"
  there = press(edit game, "g")
  expect clock(there) == "08:44" and message(there) == "Space picks up the sofa (A)."
}

test "so it has while I'm choosing a side for the first item" {
  var game = App.new(395)
  expect times(press(edit game, "ssssssaaaa "))[0] == "09:24?"
  expect times(press(edit game, "x"))[0] == "09:24"
}

test "a row says $0 if I'd reach its address at 18:00 or later" {
  var game = App.new(7)
  dusk = press(edit game, "aaaaaa  ddddwwddwwwwdadadad{"r ".repeat(51)}")
  expect clock(dusk) == "17:48" and fare_and_time(dusk, 0) == ("$16", "17:50")
  expect fare_and_time(dusk, 3) == ("$0", "18:18?") and fare_and_time(dusk, 2) == ("$12", "no way")
  expect fare_and_time(press(edit game, "r "), 0) == ("$0", "18:00")
}

test "a row says $0 if I'd reach its door after the deadline, but not on that minute" {
  var game = App.new(7)
  screen = press(edit game, "ad".repeat(19))
  expect clock(screen) == "11:44" and fare_and_time(screen, 2) == ("$10", "12:52?")
  expect fare_and_time(screen, 0) == ("$0", "12:32?")
    and fare_and_time(screen, 3) == ("$0", "12:56?")
  expect fare_and_time(press(edit game, "ad"), 4) == ("$11", "12:32?")
}

// In city 7 this stacks the cake (E), the eggs and the mirror.
const three_high = "dd  ssaassaassaawwwwaa  ssaawwaa  "

test "digging that runs past 18:00 doesn't make a row say $0" {
  var game = App.new(7)
  dusk = press(edit game, "{three_high}{"r ".repeat(53)}")
  expect clock(dusk) == "17:46" and fare_and_time(dusk, 4) == ("$5", "18:10")
  var later = copy game
  expect press(edit game, "aa ").text().contains("The day's fares came to $5.")
  expect fare_and_time(press(edit later, "r "), 4) == ("$0", "18:20")
}

// Follows the granny, repacks so many times, and returns the screen after the last keys.
fn granny_lapses(edit game: App, start: Str, repacks: Int, last_keys: Str) -> Frame {
  expect marked_rows(press(edit game, "{start}\t\t{"r ".repeat(repacks)}")) == "B"
  press(edit game, last_keys)
}

test "I'm told if the followed job is withdrawn while I lift cargo, until my next key" {
  var game = App.new(7)
  screen = granny_lapses(edit game, "aaaaaa  ", 15, "r")
  expect clock(screen) == "10:52" and message(screen) == "Someone else has taken the granny."
  expect message(press(edit game, "w")).starts_with("A, sofa: ")
}

test "so I am while I dig, along with the fare and the digging" {
  var game = App.new(7)
  screen = granny_lapses(edit game, three_high, 10, "aa ")
  expect clock(screen) == "11:00"
  expect message(screen) == "Delivered cake for $11, dug 20 min. Someone else has taken the granny."
}

test "and in a spill, along with what broke" {
  var game = App.new(7)
  screen = granny_lapses(edit game, hung_on_the_left, 12, "wy")
  expect clock(screen) == "11:12"
  expect message(screen) == "Crash! Broke mirror, eggs. Someone else has taken the granny."
}
