// The short labels that several parts of the screen use.
import ./grid { Direction }
import ./job { Job }

pub table arrow(direction: Direction) -> Str {
  :north => "↑"
  :east  => "→"
  :south => "↓"
  :west  => "←"
}

// The jobs' letters in order, as in "BCE".
pub fn letters(jobs: [Job]) -> Text { jobs.map(each => each.tag.letter()).sorted().join("") }

pub fn lean(amount: Int) -> Text {
  if amount == 0 { "level" } else if amount < 0 { "{-amount} left" } else { "{amount} right" }
}
