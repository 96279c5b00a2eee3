// Times, following a job and riding there, as a player of city 7 sees them.
import extra/term_ui as ui
import extra/tui { Frame }
import ./app { App }
import ./grid { Spot }
import ./view

// Types the keys, and returns the screen.
pub fn press(edit game: App, keys: Str) -> Frame {
  var session = ui.Session.new((80, 24))
  session.send_keys(keys)
  session.render((edit provider) => with ui.View = edit provider { view.show(edit game) })
}

// What the board says of when each job would be delivered, from A to F.
pub fn times(screen: Frame) -> List<Text> {
  screen.text().lines()[16..22].map(line => {
    copy line.char_list().first_items(39).last_items(6).map(each => "{each}").join("").trim()
  })
}

// The letters of the jobs whose times are red.
pub fn red_times(screen: Frame) -> Text {
  rows = screen.runs()[16..22]
  var letters = ""
  for row, time in times(screen) {
    if rows[row].any(run => run.text == time and run.style.color is :red) {
      letters.push("ABCDEF"[row])
    }
  }

  letters
}

// The letters of the rows that are marked.
pub fn marked_rows(screen: Frame) -> Text {
  screen.text()
    .lines()[16..22]
    .filter_map(line => line.cut_text("▸").1.map(_ => line[..1]))
    .join("")
}

// The arrows of the moves that are marked in the list.
pub fn marked_moves(screen: Frame) -> Text {
  rows = screen.text().lines()[16..20].filter(line => line.ends_with("◂ next"))
  rows.map(line => "{line.char_list()[52]}").join("")
}

pub fn message(screen: Frame) -> Text { screen.text().lines()[22] }

pub fn clock(screen: Frame) -> Text {
  heading = screen.text().lines()[0]
  copy (heading.words().first_where(word => word.has(':')) else panic("it says {heading}"))
}

test "each of the morning's jobs has a time" {
  var game = App.new(7)
  screen = press(edit game, "")
  expect times(screen) == ["08:40?", "09:08?", "09:04?", "09:12?", "08:36?", "08:52?"]
  expect red_times(screen).is_empty()
}

test "the times follow the chosen side, and one that's too wide and lopsided leaves no way" {
  var game = App.new(7)
  top = press(edit game, "dd  wwwwddss ")
  expect clock(top) == "08:20" and times(top)[4..] == ["09:22?", "09:08?"]
  expect times(press(edit game, "d"))[4..] == ["09:36?", "09:32?"]
  left = press(edit game, "a")
  expect times(left)[4..] == ["no way", "no way"] and not left.text().contains("will tip it")
}

test "a time includes the digging that the chosen side would add" {
  var game = App.new(7)
  top = press(edit game, "dd  ssaassaassaawwwwaa  ssaawwaa ")
  expect clock(top) == "08:56" and times(top)[4] == "09:20"
  expect times(press(edit game, each("a", "d")))[4] == "09:10"
}

test "a time is red if it's after that job's deadline" {
  var game = App.new(7)
  screen = press(edit game, "ad".repeat(19))
  expect clock(screen) == "11:44" and times(screen)[..2] == ["12:32?", "12:48?"]
  expect red_times(screen).has('A') and not red_times(screen).has('B')
}

const sofa_at_dusk = "aaaaaa  ddddwwddwwwwddaassss{"ws".repeat(44)}"

test "a time can pass closing time" {
  var game = App.new(7)
  screen = press(edit game, sofa_at_dusk)
  expect clock(screen) == "17:48" and times(screen)[0] == "18:04" and times(screen)[4] == "no way"
  expect red_times(screen).has('A') and red_times(screen).has('E')
}

test "Tab follows each job by letter, and then none, and takes no time" {
  var game = App.new(7)
  morning = game.day
  expect marked_rows(press(edit game, "")) == ""
  for letter in ["A", "B", "C", "D", "E", "F", "", "A"] {
    expect marked_rows(press(edit game, "\t")) == letter and game.day == morning
  }
}

test "a job is still followed when it's picked up, lifted off or handed back" {
  var game = App.new(7)
  for keys in ["\taaaaaa", " ", "\t", " ", "r", "x"] {
    expect marked_rows(press(edit game, keys)) == "A"
  }

  expect game.day.offers.size == 6
}

test "a job that's delivered, given up, broken or withdrawn isn't, though its letter is reused" {
  (before, letter, ending) = each(
    ("\taaaaaa  ddddwwddwwwwdd", "A", " "),
    ("\taaaaaa  drx", "A", "y"),
    ("aaaassaa a ssaawwaa a \t\t\tw", "C", "y"),
    ("\t{"ad".repeat(19)}a", "A", "a"),
  )
  var game = App.new(7)
  expect marked_rows(press(edit game, before)) == letter
  after = press(edit game, ending)
  expect marked_rows(after) == "" and game.followed is none and game.day.open_jobs().size == 6
}

test "each day starts with no job followed" {
  var game = App.new(7)
  expect marked_rows(press(edit game, "{sofa_at_dusk}\t")) == "A"
  morning = press(edit game, "wswsy")
  expect clock(morning) == "08:00" and marked_rows(morning) == ""
}

test "the way to the sofa is drawn and its first move marked, and both are kept up to date" {
  var game = App.new(7)
  expect marked_moves(press(edit game, "")) == ""
  screen = press(edit game, "\t")
  expect screen.text().contains("+A{"←·".repeat(5)}/\\") and marked_moves(screen) == "←"
  expect press(edit game, "d").text().contains("+A{"←·".repeat(6)}=>")
  at_the_door = press(edit game, "aaaaaaa")
  expect not at_the_door.text().contains("←·") and marked_moves(at_the_door) == ""
}

test "while packing, the way is drawn to the address for the chosen side, and then it stays" {
  var game = App.new(7)
  top = press(edit game, "\taaaaaa ")
  expect top.text().contains("<=→·→·→·↑·") and times(top)[0] == "08:44?"
  left = press(edit game, "a")
  expect not left.text().contains("→·") and times(left) == List.filled(6, "no way")
  strapped = press(edit game, "w ")
  expect strapped.text().contains("<=→·→·→·↑·") and marked_rows(strapped) == "A"
  expect marked_moves(strapped) == "→"
}

test "g rides to the sofa's door, though the way on from there is unmapped" {
  var game = App.new(7)
  morning = game.day
  expect message(press(edit game, "g")) == "You're following nothing. Tab follows a job."
  expect game.day == morning
  at_the_door = press(edit game, "\tg")
  expect clock(at_the_door) == "08:12" and message(at_the_door) == "Space picks up the sofa (A)."
  again = press(edit game, "g")
  expect clock(again) == "08:12" and message(again).starts_with("You're already there")
  expect again.text().lines()[23] == "Space picks up the sofa (A)."
}

test "g rides on to the address only once that way is mapped" {
  var game = App.new(7)
  exploring = press(edit game, "g\tgg aw ddddwwd")
  expect clock(exploring) == "08:30" and times(exploring)[0] == "08:44?"
  before = game.day
  expect message(press(edit game, "g")).contains("isn't mapped") and game.day == before
  expect times(press(edit game, "d"))[0] == "08:44"
  expect message(press(edit game, "g")) == "Space delivers the sofa (A)."
  delivered = press(edit game, " ")
  expect clock(delivered) == "08:44" and message(delivered) == "Delivered the sofa for $32."
  expect delivered.text().lines()[16].starts_with("A fridge") and times(delivered)[0] == "10:04?"
  expect marked_rows(delivered) == ""
}

pub const hung_on_the_left = "aaaassaa a ssaawwaa a "

test "g takes a lopsided load the long way around, with no warning" {
  var game = App.new(7)
  hung = press(edit game, hung_on_the_left)
  expect clock(hung) == "08:32" and times(hung)[2..5] == ["09:46?", "09:28?", "09:44?"]
  following = press(edit game, "\t".repeat(5))
  expect marked_rows(following) == "E" and marked_moves(following) is "←" | "↓"
  there = press(edit game, "g")
  expect clock(there) == "09:08" and message(there) == "Space picks up the cake (E)."
  expect game.day.spills == 0 and marked_rows(press(edit game, "\t\t")) == ""
}

test "at a warning, g only turns it down" {
  var game = App.new(7)
  warned = press(edit game, "{hung_on_the_left}{"\t".repeat(5)}w")
  expect message(warned).contains("will tip the bike!")
  before = game.day
  after = press(edit game, "g")
  expect message(after) == "" and clock(after) == "08:32" and marked_rows(after) == "E"
  expect game.day == before
}

test "g stops where its job is withdrawn" {
  var game = App.new(7)
  start = press(edit game, "ad".repeat(19))
  expect clock(start) == "11:44" and game.day.spot == Spot { x: 13, y: 7 }
  stopped = press(edit game, "\tg")
  expect clock(stopped) == "11:52" and game.day.spot == Spot { x: 11, y: 7 }
  expect message(stopped) == "Someone else has taken the sofa."
  expect stopped.text().lines()[16].starts_with("A hens") and marked_rows(stopped) == ""
}

test "g stops when the day ends, and does nothing at the results" {
  var game = App.new(7)
  results = press(edit game, "{sofa_at_dusk}\tg").text()
  expect results.contains("Day 1  18:00") and results.contains("The day's fares came to $0.")
  expect results.contains("Still with you 1 ") and press(edit game, "g").text() == results
}

test "g says so if there's no way" {
  var game = App.new(7)
  _ = press(edit game, "\tg a ")
  before = game.day
  expect message(press(edit game, "g")).starts_with("There's no way") and game.day == before
}

test "g does nothing while packing, and leaves a notice up" {
  var game = App.new(7)
  crash = press(edit game, "\tg a ay")
  expect message(crash) == "Crash! Nothing broke." and press(edit game, "g").text() == crash.text()
}

test "the line of keys and the help explain times, $0, Tab and g, with nothing cut off" {
  var game = App.new(7)
  expect press(edit game, "").text().lines()[23]
    == "arrows ride  Space pick up/deliver  Tab follow  g go  r repack  ? help  q quit"
  help = press(edit game, "?").text()
  expect help.contains("if you went now, highlighted if late. A ?\n")
  expect help.contains("means the way isn't all mapped, or it's a pickup and you have cargo.\n")
  expect help.contains("fragile. A row\n")
    and help.contains("says $0 if you'd miss the pickup, or not be at the address by 17:59.\n")
  expect help.contains("that you follow  ")
    and help.contains("Tab     follow a job, or while packing,\n")
  expect help.contains("g       go to its door, by a mapped way\n")
}
