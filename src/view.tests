// A Session runs the view with no terminal.
import ./grid { Spot }

// Types the keys, and returns the text on the screen.
fn screen_after(edit game: App, keys: Str) -> Text {
  var session = ui.Session.new((80, 24))
  session.send_keys(keys)
  frame = session.render((edit provider) => with ui.View = edit provider { show(edit game) })
  frame.text()
}

test "the arrows, WASD and HJKL each ride one square" {
  var game = App.new(1)
  expect screen_after(edit game, each("\x1b[C", "d", "l")).contains("=>")
  expect game.day.spot == Spot { x: 14, y: 7 }
}

test "riding maps more of the city" {
  var game = App.new(1)
  fog_at_first = screen_after(edit game, "").count("░")
  expect 0 < screen_after(edit game, "dddd").count("░") < fog_at_first
}
