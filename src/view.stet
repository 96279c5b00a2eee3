// Lays out the screen, and turns keys into commands.
import extra/term_ui as ui
import extra/tui { Frame, Key, Style }
import ./app { App, Command }
import ./board_view
import ./choices_view
import ./city
import ./load_view
import ./map_view
import ./palette
import ./schedule
import ./wording

const columns = 80
const rows = 24
const side_column = map_view.width + 2

// This runs again after every event, so the state changes only inside the key handler.
pub fn show(edit game: App) {
  ui.intercept_keys(event => {
    :key(key, :plain) = event else return false
    command = command_for(key) else return false
    game.handle(command)
    if game.has_quit { ui.quit() }
    true
  })

  ui.canvas((edit frame) => frame.put_frame(0, 0, draw(game)))
}

fn draw(game: App) -> Frame {
  var frame = Frame.new((columns, rows))
  load = game.shown_load()
  draw_heading(edit frame, game)
  frame.put_frame(0, 1, map_view.draw(game.day, load))
  frame.put_frame(0, 1 + city.rows, board_view.draw(game.day, load))
  frame.put_frame(side_column, 1, load_view.draw(load))
  choices = if game.phase() is :packing {
    choices_view.draw_sides(game.day, game.side())
  } else {
    choices_view.draw_moves(game.day)
  }

  frame.put_frame(side_column, 1 + load_view.height, choices)
  (message, style) = wording.message(game)
  frame.put(0, rows - 2, message, style)
  frame.put(0, rows - 1, wording.keys(game), palette.faint)
  frame
}

fn draw_heading(edit frame: Frame, game: App) {
  today = game.day
  time = schedule.time_text(today.clock)
  mapped = today.chart.percent_mapped(today.city)
  title = " Room for One Sofa   City {game.seed}, {mapped}% mapped"
  progress = "Day {game.past_earnings.size + 1}  {time}  Fares ${today.earnings()} "
  frame.put(0, 0, title.pad_end(columns), Style { reverse: true })
  frame.put(columns - progress.size, 0, progress, Style { reverse: true, bold: true })
}

fn command_for(key: Key) -> Command? {
  match key {
    :up | :char('w' | 'k') => :arrow(:north)
    :right | :char('d' | 'l') => :arrow(:east)
    :down | :char('s' | 'j') => :arrow(:south)
    :left | :char('a' | 'h') => :arrow(:west)
    :enter | :char(' ') => :act
    :char('r') => :lift
    :tab => :skip
    :char('x') => :leave
    :char('y') => :yes
    :escape | :char('n') => :no
    :char('q') => :quit
    else => none
  }
}
