// Lays out the screen, and turns keys into commands.
import extra/term_ui as ui
import extra/tui { Key }
import ./app { App, Command }
import ./load_view
import ./map_view

// This runs again after every event, so the state changes only inside the key handler.
pub fn show(edit game: App) {
  ui.intercept_keys(event => {
    :key(key, :plain) = event else return false
    command = command_for(key) else return false
    game.handle(command)
    if game.has_quit { ui.quit() }
    true
  })

  ui.canvas((edit frame) => {
    frame.put_frame(0, 1, map_view.draw(game.day))
    frame.put_frame(map_view.width + 2, 1, load_view.draw(game.shown_load()))
  })
}

fn command_for(key: Key) -> Command? {
  match key {
    :up | :char('w' | 'k') => :arrow(:north)
    :right | :char('d' | 'l') => :arrow(:east)
    :down | :char('s' | 'j') => :arrow(:south)
    :left | :char('a' | 'h') => :arrow(:west)
    :enter | :char(' ') => :act
    :char('r') => :lift
    :tab => :skip
    :char('x') => :leave
    :char('y') => :yes
    :escape | :char('n') => :no
    :char('q') => :quit
    else => none
  }
}
