// Tries every key, for the tests that say which ones can do something.
import extra/term_ui as ui
import extra/tui { Key }
import ../app { App }
import ./screen { press, show, smallest_window }

// Every key that an ordinary keyboard has, with each set of modifiers, and then a pasted y.
fn all_events() -> List<tui.Event> {
  var keys: List<Key> = [:enter, :tab, :backspace, :escape, :insert, :delete]
  keys.append([:up, :down, :left, :right, :home, :end, :page_up, :page_down])
  for number in 1..=12 { keys.push(:function(number)) }
  for byte in u8(' ')..=u8('~') { keys.push(:char(Char(byte))) }
  keys.flat_map(key => tui.Mods.all.map(mods => tui.Event.key(key, mods))) + [:paste("y")]
}

// The events that have a result, when each is the next after these keys in city 7.
pub fn events_that(keys: Str, has_result: fn(App, ui.Session) -> Bool) -> List<tui.Event> {
  var start = App.new(7)
  _ = press(edit start, keys)
  all_events().filter(event => {
    var game = copy start, session = ui.Session.new(smallest_window)
    session.send_event(event)
    _ = show(edit game, edit session)
    has_result(game, session)
  })
}
