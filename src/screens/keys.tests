// Which keys the game takes, and in which windows.
import extra/tui
import ../app { App }
import ../grid { Spot }
import ../helpers/city_seven { asked_to_give_up, warned_of_a_spill }
import ../helpers/keyboard { events_that }
import ../helpers/screen { press }

test "the arrows, WASD and HJKL each ride one square" {
  (keys, mark, spot) = each(
    (["\x1b[A", "w", "k"], "/\\", Spot { x: 13, y: 6 }),
    (["\x1b[C", "d", "l"], "=>", Spot { x: 14, y: 7 }),
    (["\x1b[B", "s", "j"], "\\/", Spot { x: 13, y: 8 }),
    (["\x1b[D", "a", "h"], "<=", Spot { x: 12, y: 7 }),
  )
  var game = App.new(1)
  expect press(edit game, each(keys)).contains(mark) and game.day.spot == spot
}

test "Space and Enter pick up and strap on, and at a warning they turn it down, as n and Esc do" {
  var game = App.new(7)
  act = each(" ", "\r")
  expect press(edit game, "aaaaaa{act}a{act}a").contains("will tip the bike!")
  expect not press(edit game, each(act, "n", "\x1b")).contains("will tip the bike!")
  _ = press(edit game, "y")
  expect game.day.spills == 0
}

test "only a plain y agrees to a spill, to losing a job or to quitting" {
  set_time_limit(120s)
  only_y: List<tui.Event> = [:key(:char('y'), :plain)]
  expect events_that(warned_of_a_spill, (game, _) => game.day.spills > 0) == only_y
  expect events_that(asked_to_give_up, (game, _) => not game.day.lost.is_empty()) == only_y
  expect events_that("q", (game, _) => game.has_quit) == only_y
}

test "a large window has the game in its middle" {
  var game = App.new(1)
  expect press(edit game, "", (100, 30)).lines[3].starts_with("{" ".repeat(11)}Room for")
}

test "a window that's too small pauses the game" {
  var game = App.new(1)
  expect press(edit game, "d", each((79, 24), (80, 23))).contains("needs 80 columns")
  expect game.day.spot == Spot { x: 13, y: 7 }
}

test "a warning can't be agreed to while the window is too small to show it" {
  var game = App.new(7)
  _ = press(edit game, warned_of_a_spill)
  _ = press(edit game, "y", (80, 23))
  expect game.day.spills == 0 and press(edit game, "").contains("will tip the bike!")
}
