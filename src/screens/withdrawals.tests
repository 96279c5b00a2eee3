// What the screen says when a waiting job is withdrawn.
import ../app { App }
import ../grid { Spot }
import ../helpers/city_seven { hung_on_the_left, idle_morning, sofa_aboard, three_high }
import ../helpers/screen { Screen, press }

test "g stops where its job is withdrawn" {
  var game = App.new(7)
  start = press(edit game, idle_morning)
  expect start.clock() == "11:44" and game.day.spot == Spot { x: 13, y: 7 }
  stopped = press(edit game, "\tg")
  expect stopped.clock() == "11:52" and game.day.spot == Spot { x: 11, y: 7 }
  expect stopped.message() == "Someone else has taken the sofa."
  expect stopped.title(:a) == "A hens" and stopped.marked_rows() == ""
}

// Follows the granny, repacks so many times, and returns the screen after the last keys.
fn granny_lapses(edit game: App, start: Str, repacks: Int, last_keys: Str) -> Screen {
  expect press(edit game, "{start}\t\t{"r ".repeat(repacks)}").marked_rows() == "B"
  press(edit game, last_keys)
}

test "I'm told if the followed job is withdrawn while I lift cargo, until my next key" {
  var game = App.new(7)
  screen = granny_lapses(edit game, sofa_aboard, 15, "r")
  expect screen.clock() == "10:52" and screen.message() == "Someone else has taken the granny."
  expect press(edit game, "w").message().starts_with("A, sofa: ")
}

test "I'm told if the followed job is withdrawn while I dig, along with the fare and the digging" {
  var game = App.new(7)
  screen = granny_lapses(edit game, three_high, 10, "aa ")
  expect screen.clock() == "11:00"
  expect screen.message()
    == "Delivered cake for $11, dug 20 min. Someone else has taken the granny."
}

test "I'm told if the followed job is withdrawn in a spill, along with what broke" {
  var game = App.new(7)
  screen = granny_lapses(edit game, hung_on_the_left, 12, "wy")
  expect screen.clock() == "11:12"
  expect screen.message() == "Crash! Broke mirror, eggs. Someone else has taken the granny."
}

test "a job that I'm not following isn't named if it's withdrawn while I lift cargo" {
  var game = App.new(7)
  expect press(edit game, "{sofa_aboard}{"r ".repeat(15)}").title(:b) == "B granny"
  screen = press(edit game, "r")
  expect screen.clock() == "10:52"
    and screen.title(:b) == "B telly"
    and not screen.contains("granny")
  expect screen.message() == `A, sofa: "You've got room for one sofa, surely?"`
}
