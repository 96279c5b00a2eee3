// Quitting, and the question that comes first.
import extra/term_ui as ui
import extra/tui
import ../app { App }
import ../helpers/city_seven { asked_to_give_up, idle_day, sofa_picked_up, warned_of_a_spill }
import ../helpers/keyboard { events_that }
import ../helpers/screen { press, show }

// This asks the session and not the game, so that it would see the view quit by itself.
fn events_that_quit(keys: Str) -> List<tui.Event> {
  events_that(keys, (_, session) => session.has_quit())
}

const ctrl_c = tui.Event.key(:char('c'), :ctrl)

test "in any scene, no key but Ctrl-C quits without asking" {
  set_time_limit(120s)
  scene =
    each("", "?", sofa_picked_up, warned_of_a_spill, asked_to_give_up, idle_day, "{idle_day}?")
  expect events_that_quit(scene) == [ctrl_c]
}

test "at the results or their help, q asks below the results, and only a plain y agrees" {
  set_time_limit(120s)
  var game = App.new(7)
  results = press(edit game, idle_day)
  expect results.contains("Day 1  18:02") and results.contains("The day's fares came to $0.")
  keys = each("q", "?q")
  asked = press(edit game, keys)
  expect asked.above_message() == results.above_message()
  expect asked.message() == "Quit the game? Nothing is saved." and asked.hint() == "y yes   n no"
  expect events_that_quit("{idle_day}{keys}") == [ctrl_c, :key(:char('y'), :plain)]
}

test "at the results, any key of the game's but y turns down quitting, and does nothing else" {
  var game = App.new(7)
  results = press(edit game, idle_day)
  expect results.hint() == "y ride again tomorrow   q quit"
  evening = game.day
  arrows: List<Text> = ["\x1b[A", "\x1b[B", "\x1b[C", "\x1b[D"]
  for key in "nq \x1b\r\tgrx?wasdhjkl".char_list().map(key => "{key}") + arrows {
    expect press(edit game, "q{key}").lines == results.lines and game.day == evening
  }

  morning = press(edit game, "y")
  expect morning.contains("Day 2  08:00") and morning.contains("16% mapped")
}

test "q quits at once in a window that's too small, by day or at the results" {
  var game = App.new(7), session = ui.Session.new((80, 23))
  _ = press(edit game, each("", idle_day))
  session.send_keys("q")
  _ = show(edit game, edit session)
  expect session.has_quit()
}
