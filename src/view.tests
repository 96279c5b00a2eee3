import extra/tui
import ./grid { Spot }
import ./helpers/city_seven {
  asked_to_give_up, idle_day, sofa_aboard, sofa_delivered_late, sofa_picked_up, sofa_route,
  warned_of_a_spill,
}
import ./helpers/courier
import ./helpers/screen { press, smallest_window }

test "the arrows, WASD and HJKL each ride one square" {
  (keys, mark, spot) = each(
    (["\x1b[A", "w", "k"], "/\\", Spot { x: 13, y: 6 }),
    (["\x1b[C", "d", "l"], "=>", Spot { x: 14, y: 7 }),
    (["\x1b[B", "s", "j"], "\\/", Spot { x: 13, y: 8 }),
    (["\x1b[D", "a", "h"], "<=", Spot { x: 12, y: 7 }),
  )
  var game = App.new(1)
  expect press(edit game, each(keys)).contains(mark) and game.day.spot == spot
}

test "a window that's too small pauses the game" {
  var game = App.new(1)
  expect press(edit game, "d", each((79, 24), (80, 23))).contains("needs 80 columns")
  expect game.day.spot == Spot { x: 13, y: 7 }
}

test "a large window has the game in its middle" {
  var game = App.new(1)
  expect press(edit game, "", (100, 30)).lines[3].starts_with("{" ".repeat(11)}Room for")
}

test "the results follow the last move of the day" {
  var game = App.new(1)
  while game.phase() is :riding {
    game.handle(:arrow(if game.day.heading is :east { :west } else { :east }))
  }

  expect press(edit game, " ").contains("The day's fares came to $0.")
  expect press(edit game, "y").contains("Day 2  08:00")
}

// Every key that an ordinary keyboard has, with each set of modifiers, and then a pasted y.
fn all_events() -> List<tui.Event> {
  var keys: List<Key> = [:enter, :tab, :backspace, :escape, :insert, :delete]
  keys.append([:up, :down, :left, :right, :home, :end, :page_up, :page_down])
  for number in 1..=12 { keys.push(:function(number)) }
  for byte in u8(' ')..=u8('~') { keys.push(:char(Char(byte))) }
  keys.flat_map(key => tui.Mods.all.map(mods => tui.Event.key(key, mods))) + [:paste("y")]
}

// The events that have a result, when each is the next after these keys in city 7.
fn events_that(keys: Str, has_result: fn(App, ui.Session) -> Bool) -> List<tui.Event> {
  var start = App.new(7)
  _ = press(edit start, keys)
  all_events().filter(event => {
    var game = copy start, session = ui.Session.new(smallest_window)
    session.send_event(event)
    _ = screen.show(edit game, edit session)
    has_result(game, session)
  })
}

test "only a plain y agrees to a spill, to losing a job or to quitting" {
  set_time_limit(120s)
  only_y: List<tui.Event> = [:key(:char('y'), :plain)]
  expect events_that(warned_of_a_spill, (game, _) => game.day.spills > 0) == only_y
  expect events_that(asked_to_give_up, (game, _) => not game.day.lost.is_empty()) == only_y
  expect events_that("q", (game, _) => game.has_quit) == only_y
}

test "Space and Enter pick up and strap on, and at a warning they turn it down, as n and Esc do" {
  var game = App.new(7)
  act = each(" ", "\r")
  expect press(edit game, "aaaaaa{act}a{act}a").contains("will tip the bike!")
  expect not press(edit game, each(act, "n", "\x1b")).contains("will tip the bike!")
  _ = press(edit game, "y")
  expect game.day.spills == 0
}

test "a warning can't be agreed to while the window is too small to show it" {
  var game = App.new(7)
  _ = press(edit game, warned_of_a_spill)
  _ = press(edit game, "y", (80, 23))
  expect game.day.spills == 0 and press(edit game, "").contains("will tip the bike!")
}

test "a late sofa counts for half its $32 wherever the score is shown" {
  var game = App.new(7)
  at_the_door = press(edit game, sofa_delivered_late)
  expect at_the_door.contains("Delivered the sofa late for $16.")
  expect at_the_door.contains("Fares $16\n")

  results = press(edit game, "ad".repeat(30))
  expect results.contains("The day's fares came to $16.")
  expect results.contains("12:44 sofa        $16 late")

  expect press(edit game, "y").contains("Day 2  08:00  Fares $0\n")
  expect press(edit game, "ad".repeat(60)).contains("before this one paid $16.")
}

test "a sofa that's delivered on the minute that it's due isn't called late" {
  var game = App.new(7)
  dawdling = "{"da".repeat(13)}dddaaar "
  at_the_door = press(edit game, "{sofa_aboard}{dawdling}{sofa_route} ")
  expect game.day.clock == game.day.deliveries[0].job.due
  expect at_the_door.contains("Delivered the sofa for $32.")
  expect press(edit game, "ad".repeat(40)).contains("11:50 sofa        $32\n")

  // It's still the best day after two with no fares.
  two_more_days = "y{"ad".repeat(60)}".repeat(2)
  expect press(edit game, two_more_days).contains("before this one paid $32.")
}

test "the results list each delivery, and the best day so far" {
  var game = App.new(7)
  courier.work_all_day(edit game, 3)
  results = press(edit game, "")
  first_day = game.day
  for delivery in first_day.deliveries {
    expect results.contains("{schedule.time_text(delivery.time)} {delivery.job.cargo.title}")
  }

  game.handle(:yes)
  courier.work_all_day(edit game, 1)
  expect press(edit game, "").contains("before this one paid ${first_day.earnings()}.")
  _ = press(edit game, "qy")
  expect game.has_quit
}

// In city 7 the day ends at 18:04, as the sofa is lifted off.
const day_ending_on_a_lift = "{sofa_aboard}{"da".repeat(48)}dr"

test "an Esc or an n that was meant for packing does nothing at the results" {
  var game = App.new(7)
  results = press(edit game, day_ending_on_a_lift)
  expect results.contains("Day 1  18:04") and results.contains("Still with you 1 ")
  for key in ["\x1b", "n"] {
    expect press(edit game, key).lines == results.lines
    expect not game.has_quit and game.question is none
  }
}

// This asks the session and not the game, so that it would see the view quit by itself.
fn events_that_quit(keys: Str) -> List<tui.Event> {
  events_that(keys, (_, session) => session.has_quit())
}

const ctrl_c = tui.Event.key(:char('c'), :ctrl)

test "in any scene, no key but Ctrl-C quits without asking" {
  set_time_limit(120s)
  scene =
    each("", "?", sofa_picked_up, warned_of_a_spill, asked_to_give_up, idle_day, "{idle_day}?")
  expect events_that_quit(scene) == [ctrl_c]
}

test "at the results or their help, q asks below the results, and only a plain y agrees" {
  set_time_limit(120s)
  var game = App.new(7)
  results = press(edit game, idle_day)
  expect results.contains("Day 1  18:02") and results.contains("The day's fares came to $0.")
  keys = each("q", "?q")
  asked = press(edit game, keys)
  expect asked.above_message() == results.above_message()
  expect asked.message() == "Quit the game? Nothing is saved." and asked.hint() == "y yes   n no"
  expect events_that_quit("{idle_day}{keys}") == [ctrl_c, :key(:char('y'), :plain)]
}

test "at the results, any key of the game's but y turns down quitting, and does nothing else" {
  var game = App.new(7)
  results = press(edit game, idle_day)
  expect results.hint() == "y ride again tomorrow   q quit"
  evening = game.day
  arrows: List<Text> = ["\x1b[A", "\x1b[B", "\x1b[C", "\x1b[D"]
  for key in "nq \x1b\r\tgrx?wasdhjkl".char_list().map(key => "{key}") + arrows {
    expect press(edit game, "q{key}").lines == results.lines and game.day == evening
  }

  morning = press(edit game, "y")
  expect morning.contains("Day 2  08:00") and morning.contains("16% mapped")
}

test "q quits at once in a window that's too small, by day or at the results" {
  var game = App.new(7), session = ui.Session.new((80, 23))
  _ = press(edit game, each("", idle_day))
  session.send_keys("q")
  _ = screen.show(edit game, edit session)
  expect session.has_quit()
}
