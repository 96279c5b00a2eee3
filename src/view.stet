// Lays out the screen, and turns keys into commands.
import extra/term_ui as ui
import extra/tui { Frame, Key, Style }
import ./app { App, Command }
import ./board_view
import ./choices_view
import ./city
import ./load_view
import ./map_view
import ./pages
import ./palette
import ./schedule
import ./wording

const columns = 80
const rows = 24
const side_column = map_view.width + 2

// This runs again after every event, so the state changes only inside a key handler.
pub fn show(edit game: App) {
  ui.with_size((width, height) => {
    if width >= columns and height >= rows {
      handle_keys(edit game)
      ui.canvas(
        (edit frame) => frame.put_frame((width - columns) / 2, (height - rows) / 2, draw(game))
      )
    } else {
      // The game is paused, since a warning could be out of sight.
      ui.text(
        "Room for One Sofa needs {columns} columns and {rows} rows, and this window has {width} and {height}. Make it larger, or press q to quit."
      )
      if ui.is_pressed(:char('q')) { ui.quit() }
    }
  })
}

fn handle_keys(edit game: App) {
  ui.intercept_keys(event => {
    :key(key, :plain) = event else return false
    command = command_for(key) else return false
    game.handle(command)
    if game.has_quit { ui.quit() }
    true
  })
}

pub fn draw(game: App) -> Frame {
  var frame = Frame.new((columns, rows))
  draw_heading(edit frame, game)
  if game.shows_help {
    pages.draw_help(edit frame)
  } else if game.phase() is :evening {
    pages.draw_results(edit frame, game)
  } else {
    draw_street(edit frame, game)
  }

  frame
}

fn draw_street(edit frame: Frame, game: App) {
  load = game.shown_load()
  way = game.followed_way()
  frame.put_frame(0, 1, map_view.draw(game.day, load, way))
  frame.put_frame(0, 1 + city.rows, board_view.draw(game.day, load, game.followed))
  frame.put_frame(side_column, 1, load_view.draw(load))
  choices = if game.phase() is :packing {
    choices_view.draw_sides(game.day, game.side())
  } else {
    choices_view.draw_moves(game.day, way?.moves.first())
  }

  frame.put_frame(side_column, 1 + load_view.height, choices)
  (message, style) = wording.message(game)
  frame.put(0, rows - 2, message, style)
  frame.put(0, rows - 1, wording.keys(game), palette.faint)
}

fn draw_heading(edit frame: Frame, game: App) {
  today = game.day
  time = schedule.time_text(today.clock)
  mapped = today.chart.percent_mapped(today.city)
  title = " Room for One Sofa   City {game.seed}, {mapped}% mapped"
  progress = "Day {game.past_earnings.size + 1}  {time}  Fares ${today.earnings()} "
  frame.put(0, 0, title.pad_end(columns), Style { reverse: true })
  frame.put(columns - progress.size, 0, progress, Style { reverse: true, bold: true })
}

fn command_for(key: Key) -> Command? {
  // **No surprise spills.** No key that's used for riding or packing can agree to a warning.
  claim (result is some(:yes)) == (key is :char('y'))

  match key {
    :up | :char('w' | 'k') => :arrow(:north)
    :right | :char('d' | 'l') => :arrow(:east)
    :down | :char('s' | 'j') => :arrow(:south)
    :left | :char('a' | 'h') => :arrow(:west)
    :enter | :char(' ') => :act
    :char('g') => :go
    :char('r') => :lift
    :tab => :next_job
    :char('x') => :leave
    :char('y') => :yes
    :escape | :char('n') => :no
    :char('?') => :help
    :char('q') => :quit
    else => none
  }
}
