// Types keys, and reads the parts of the screen by name. This is the only place where the tests say
// where those parts are. It takes no position from the views, so that a slip there is noticed.
import extra/term_ui as ui
import extra/tui { Frame, Run, Style }
import ../app { App }
import ../grid { Direction, Spot }
import ../job { Tag }
import ../pile { Side }
import ../view

pub const smallest_window = (80, 24)

const heading_row = 0
const message_row = 22
const keys_row = 23

const map_top = 1
const cells_per_square = 2

// The board has a row for each letter.
const board_top = 16

table Field | column: Int | width: Int {
  title     | 0           | 8
  fare      | 20          | 3
  deadline  | 24          | 8
  time      | 33          | 6
  status    | 40          | 11
}

// The panel on the right has a row for each move or, while packing, two for each side.
const panel_column = 52
const panel_width = 28
const moves_top = 16
const sides_top = 15
const rows_per_side = 2

// These are on the page of results.
const receipts_top = 5
const receipt_rows = 12
const counts_row = 18

pub type Screen { pub readonly frame: Frame, pub readonly lines: List<Text> }

pub fn Screen.new(take frame: Frame) -> Screen {
  lines = frame.text().lines().map(line => copy line)
  Screen { frame, lines }
}

pub fn screen_of(game: App) -> Screen { Screen.new(view.draw(game)) }

// Types the keys, and returns the screen. A Session runs the view with no terminal.
pub fn press(edit game: App, keys: Str, window: (Int, Int) = smallest_window) -> Screen {
  var session = ui.Session.new(window)
  session.send_keys(keys)
  show(edit game, edit session)
}

// Gives the game whatever has been sent to the session.
pub fn show(edit game: App, edit session: ui.Session) -> Screen {
  Screen.new(session.render((edit provider) => with ui.View = edit provider {
    view.show(edit game)
  }))
}

pub fn Screen.contains(self, words: Str) -> Bool { @frame.text().contains(words) }

pub fn Screen.count(self, words: Str) -> Int { @frame.text().count(words) }

// The text in those cells, without the blanks at its end.
fn Screen.cells(self, column: Int, row: Int, width: Int) -> Text {
  var text = ""
  line = @lines[row].char_list()
  for at in column..column + width { text.push_char(line.get(at) else ' ') }
  copy text.trim_end()
}

// The text in one style that covers that cell.
fn Screen.run_at(self, column: Int, row: Int) -> Run {
  var end = 0
  for run in @frame.runs()[row] {
    end += run.text.char_count()
    if column < end { return run }
  }

  panic("the row ends before that cell")
}

pub fn Screen.below_heading(self) -> List<List<Run>> { copy @frame.runs()[heading_row + 1..] }

pub fn Screen.above_message(self) -> List<Text> { copy @lines[..message_row] }

pub fn Screen.clock(self) -> Text {
  heading = @lines[heading_row]
  copy (heading.words().first_where(word => word.has(':')) else panic("it says {heading}"))
}

pub fn Screen.message(self) -> Text { @lines[message_row] }

// The last line, which has the keys or what Space would do.
pub fn Screen.hint(self) -> Text { @lines[keys_row] }

// What the map shows at that spot.
pub fn Screen.square(self, spot: Spot) -> Text {
  @cells(cells_per_square * spot.x, map_top + spot.y, cells_per_square)
}

pub fn Screen.square_run(self, spot: Spot) -> Run {
  @run_at(cells_per_square * spot.x, map_top + spot.y)
}

fn Screen.field(self, tag: Tag, field: Field) -> Text {
  @cells(field.column, board_top + Int(tag), field.width)
}

// The letter and the cargo, as in "A sofa".
pub fn Screen.title(self, tag: Tag) -> Text { @field(tag, :title) }

pub fn Screen.fare(self, tag: Tag) -> Text { copy @field(tag, :fare).trim_start() }

pub fn Screen.deadline(self, tag: Tag) -> Text { @field(tag, :deadline) }

pub fn Screen.deadline_style(self, tag: Tag) -> Style {
  run = @run_at(Field.deadline.column, board_top + Int(tag))
  expect run.text.contains(@deadline(tag))
  run.style
}

// When the board says that the job would be delivered.
pub fn Screen.time(self, tag: Tag) -> Text { @field(tag, :time) }

pub fn Screen.fare_and_time(self, tag: Tag) -> (Text, Text) { (@fare(tag), @time(tag)) }

// Those of the jobs from A to F.
pub fn Screen.times(self) -> List<Text> { Tag.all.map(tag => @time(tag)) }

// A time has a style of its own, which doesn't spread to the blanks around it.
pub fn Screen.time_style(self, tag: Tag) -> Style {
  run = @run_at(Field.time.column, board_top + Int(tag))
  expect run.text == @time(tag)
  run.style
}

pub fn Screen.has_red_time(self, tag: Tag) -> Bool { @time_style(tag).color is :red }

// Where the cargo is, as in "waiting" or "under BC".
pub fn Screen.status(self, tag: Tag) -> Text { @field(tag, :status) }

// The letters of the rows that are marked as followed.
pub fn Screen.marked_rows(self) -> Text {
  titles = Tag.all.map(tag => @title(tag))
  titles.filter(title => title.contains("▸")).map(title => copy title[..1]).join("")
}

// What the list of moves says of riding that way.
pub fn Screen.move(self, direction: Direction) -> Text {
  @cells(panel_column, moves_top + Int(direction), panel_width)
}

pub fn Screen.moves(self) -> List<Text> { Direction.all.map(direction => @move(direction)) }

// The arrows of the moves that are marked as next.
pub fn Screen.marked_moves(self) -> Text {
  @moves().filter(move => move.ends_with("◂ next")).map(move => copy move.cut(' ').0).join("")
}

// What the load would be with the next item on that side.
pub fn Screen.side(self, side: Side) -> Text {
  @cells(panel_column, sides_top + rows_per_side * Int(side), panel_width)
}

// What would be wrong with that load, as in "buries CE".
pub fn Screen.drawback(self, side: Side) -> Text {
  copy @cells(panel_column, sides_top + rows_per_side * Int(side) + 1, panel_width).trim_start()
}

pub fn Screen.receipts(self) -> List<Text> {
  copy @lines[receipts_top..receipts_top + receipt_rows]
}

// How many jobs were delivered, and what became of the rest.
pub fn Screen.counts(self) -> Text { @lines[counts_row] }
