// Compares the jobs that the screen names with what then happens, on a copy of the game.
import ../app { App }
import ../grid { Direction }
import ../job { Job, Tag }
import ../pile { Pile, Side }
import ./courier
import ./screen { screen_of }

// This doesn't use the screen's own `letters`, so that a slip there is noticed.
fn letters_of(jobs: [Job]) -> Text {
  var letters = ""
  for index, letter in "ABCDEF".char_list() {
    if jobs.any(job => job.tag == Tag.all[index]) { letters.push_char(letter) }
  }

  letters
}

// Rides that way, which has to tip the bike, and says yes.
pub fn check_spill(game: App, direction: Direction) {
  var tried = copy game
  tried.handle(:arrow(direction))
  warning = screen_of(tried).message()
  tried.handle(:yes)
  expect tried.day.spills == game.day.spills + 1

  broken = game.day.load.jobs().filter(job => not tried.day.open_jobs().has(job))
  damage = if broken.is_empty() { "" } else { ", and breaks {letters_of(broken)}" }
  expect warning.ends_with(" min{damage}. Do it anyway?")

  // A spill that ends the day goes straight to the results.
  if tried.phase() is :evening { return }
  crash = screen_of(tried).message()
  if broken.is_empty() {
    expect crash == "Crash! Nothing broke."
  } else {
    names = crash.strip_prefix("Crash! That's the end of the ") else panic("it says {crash}")
    expect names.trim_suffix(".").split_text(", ").list().sorted()
      == broken.map(job => job.cargo.title).sorted()
  }
}

// The jobs that have to be lifted off when that one is unloaded.
fn lifted_to_reach(load: Pile, job: Job) -> List<Job> {
  var rest = copy load
  index = load.jobs().find(job) else panic("it's aboard")
  rest.unload(index).map(item => item.job)
}

// What follows the word in that line, if it's there.
fn text_after(line: Str, word: Str) -> Text? { line.cut_text("{word} ").1.map(rest => copy rest) }

// The letters that should follow a word, which is left out if there are none.
fn letters_if_any(jobs: [Job]) -> Text? {
  if jobs.is_empty() { none } else { letters_of(jobs) }
}

// Straps the next item to each side in turn. The game has to be waiting for that choice.
pub fn check_sides(game: App) {
  screen = screen_of(game)
  next = game.day.ground[0].job
  for side in Side.all {
    var tried = copy game
    courier.strap(edit tried, side)
    load = tried.day.load
    buried = load.jobs().filter(job => lifted_to_reach(load, job).has(next))
    expect text_after(screen.drawback(side), "buries") == letters_if_any(buried)
  }
}

// The board also says what each job is under, counting an item that's about to be strapped on.
pub fn check_board(game: App) {
  screen = screen_of(game)
  load = game.shown_load()
  for job in load.jobs() {
    expect text_after(screen.status(job.tag), "under") == letters_if_any(lifted_to_reach(load, job))
  }
}
