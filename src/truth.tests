// Compares the jobs that the screen names with what then happens, on a copy of the game.
import ./app { App }
import ./grid { Direction }
import ./job { Job, Tag }
import ./view

fn screen_line(game: App, row: Int) -> Text { view.draw(game).text().lines()[row] }

// This doesn't use the screen's own `letters`, so that a slip there is noticed.
fn letters_of(jobs: [Job]) -> Text {
  var letters = ""
  for index, letter in "ABCDEF".char_list() {
    if jobs.any(job => job.tag == Tag.all[index]) { letters.push_char(letter) }
  }

  letters
}

// Rides that way, which has to tip the bike, and says yes.
pub fn check_spill(game: App, direction: Direction) {
  var tried = copy game
  tried.handle(:arrow(direction))
  warning = screen_line(tried, 22)
  tried.handle(:yes)
  expect tried.day.spills == game.day.spills + 1

  broken = game.day.load.jobs().filter(job => not tried.day.open_jobs().has(job))
  damage = if broken.is_empty() { "" } else { ", and breaks {letters_of(broken)}" }
  expect warning.ends_with(" min{damage}. Do it anyway?")

  // A spill that ends the day goes straight to the results.
  if tried.phase() is :evening { return }
  crash = screen_line(tried, 22)
  if broken.is_empty() {
    expect crash == "Crash! Nothing broke."
  } else {
    names = crash.strip_prefix("Crash! That's the end of the ") else panic("it says {crash}")
    expect names.trim_suffix(".").split_text(", ").list().sorted()
      == broken.map(job => job.cargo.title).sorted()
  }
}
