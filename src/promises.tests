// What the board promises, and whether the player then gets it.
import ./app { App }
import ./helpers/city_seven { hung_on_the_left, idle_morning, sofa_aboard, three_high }
import ./helpers/screen { Screen, press }

test "a waiting job's time counts turning back at its door" {
  var game = App.new(603)
  start = press(edit game, "aaaaaaaass  wwddddddddddssddssdd {"\t".repeat(6)}")
  expect start.clock() == "09:20" and start.fare_and_time(:f) == ("$15", "11:04")
  expect start.has_red_time(:f)
  there = press(edit game, "g")
  expect there.clock() == "10:16" and there.time(:f) == "11:04"
  delivered = press(edit game, "  g ")
  expect delivered.clock() == "11:04" and delivered.message() == "Delivered the goat late for $7."
}

test "of two ways to a door that are as quick, g takes the one that makes the trip quicker" {
  var game = App.new(79)
  expect press(edit game, "wwwwwwddddddss{"\t".repeat(6)}").time(:f) == "09:16"
  expect game.followed_way()?.moves.last() == :south
  expect press(edit game, "g").clock() == "08:48" and game.day.heading == :south
  delivered = press(edit game, "  g ")
  expect delivered.clock() == "09:16"
    and delivered.message().starts_with("Delivered the television")
}

test "with cargo aboard, a waiting job's time has a ?, and g still rides to its door" {
  var game = App.new(395)
  expect press(edit game, "ssssssaaaa  \t").time(:a) == "09:24?"
  there = press(edit game, "g")
  expect there.clock() == "08:44" and there.message() == "Space picks up the sofa (A)."
}

test "a waiting job's time has a ? while I'm choosing a side for the first item" {
  var game = App.new(395)
  expect press(edit game, "ssssssaaaa ").time(:a) == "09:24?"
  expect press(edit game, "x").time(:a) == "09:24"
}

test "a row says $0 if I'd reach its address at 18:00 or later" {
  var game = App.new(7)
  dusk = press(edit game, "{sofa_aboard}ddddwwddwwwwdadadad{"r ".repeat(51)}")
  expect dusk.clock() == "17:48" and dusk.fare_and_time(:a) == ("$16", "17:50")
  expect dusk.fare_and_time(:d) == ("$0", "18:18?") and dusk.fare_and_time(:c) == ("$12", "no way")
  expect press(edit game, "r ").fare_and_time(:a) == ("$0", "18:00")
}

test "a row says $0 if I'd reach its door after the deadline, but not on that minute" {
  var game = App.new(7)
  screen = press(edit game, idle_morning)
  expect screen.clock() == "11:44" and screen.fare_and_time(:c) == ("$10", "12:52?")
  expect screen.fare_and_time(:a) == ("$0", "12:32?")
    and screen.fare_and_time(:d) == ("$0", "12:56?")
  expect press(edit game, "ad").fare_and_time(:e) == ("$11", "12:32?")
}

test "digging that runs past 18:00 doesn't make a row say $0" {
  var game = App.new(7)
  dusk = press(edit game, "{three_high}{"r ".repeat(53)}")
  expect dusk.clock() == "17:46" and dusk.fare_and_time(:e) == ("$5", "18:10")
  var later = copy game
  expect press(edit game, "aa ").contains("The day's fares came to $5.")
  expect press(edit later, "r ").fare_and_time(:e) == ("$0", "18:20")
}

// Follows the granny, repacks so many times, and returns the screen after the last keys.
fn granny_lapses(edit game: App, start: Str, repacks: Int, last_keys: Str) -> Screen {
  expect press(edit game, "{start}\t\t{"r ".repeat(repacks)}").marked_rows() == "B"
  press(edit game, last_keys)
}

test "I'm told if the followed job is withdrawn while I lift cargo, until my next key" {
  var game = App.new(7)
  screen = granny_lapses(edit game, sofa_aboard, 15, "r")
  expect screen.clock() == "10:52" and screen.message() == "Someone else has taken the granny."
  expect press(edit game, "w").message().starts_with("A, sofa: ")
}

test "I'm told if the followed job is withdrawn while I dig, along with the fare and the digging" {
  var game = App.new(7)
  screen = granny_lapses(edit game, three_high, 10, "aa ")
  expect screen.clock() == "11:00"
  expect screen.message()
    == "Delivered cake for $11, dug 20 min. Someone else has taken the granny."
}

test "I'm told if the followed job is withdrawn in a spill, along with what broke" {
  var game = App.new(7)
  screen = granny_lapses(edit game, hung_on_the_left, 12, "wy")
  expect screen.clock() == "11:12"
  expect screen.message() == "Crash! Broke mirror, eggs. Someone else has taken the granny."
}
