// The two lines at the bottom of the screen: what's going on, and which keys work.
import extra/tui { Style }
import ./app { App, Notice, Question }
import ./board_view
import ./choices_view
import ./day { Day }
import ./handling { Obstacle }
import ./job { Cargo, Job }
import ./palette
import ./pile { Pile }
import ./schedule

table request(cargo: Cargo) -> Str {
  :eggs   => "Three hundred eggs. I have counted them."
  :cake   => "The wedding has already started."
  :hens   => "Don't talk to them, it only sets them off."
  :rice   => "It's heavier than it looks. It looks heavy."
  :gas    => "It's nearly empty. Nearly."
  :palm   => "It was smaller when I bought it."
  :ladder => "My brother is still on the roof."
  :mirror => "Seven years, if you drop it. Yours, not mine."
  :goat   => "She knows the way, but she won't tell you."
  :telly  => "The match starts soon."
  :granny => "I rode these lanes before you were born."
  :carpet => "There's nobody in it."
  :fridge => "I didn't have time to empty it."
  :sofa   => "You've got room for one sofa, surely?"
}

pub fn message(game: App) -> (Text, Style) {
  today = game.day
  if game.question is some(question) { return (question_text(question, today), palette.alarm) }
  if game.notice is some(notice) { return notice_text(notice, game.shown_load()) }
  match game.phase() {
    :riding => (doorstep_text(today) else closing_text(today), palette.strong)
    :packing => (packing_text(today), palette.strong)
    :evening => ("", palette.plain)
  }
}

pub fn keys(game: App) -> Text {
  if game.question is not none { return "y yes   n no" }
  match game.phase() {
    // A notice has taken the line above, and mustn't hide what Space would cost.
    :riding if game.notice is not none and doorstep_text(game.day) is some(text) => text
    :riding => "arrows ride  Space pick up/deliver  Tab follow  g go  r repack  ? help  q quit"
    :packing => "←↑→ choose   Space strap   Tab next item   ↓ lift one off   x leave it   ? help"
    :evening => "y ride again tomorrow   q quit"
  }
}

fn name(job: Job) -> Text { "the {job.cargo.title} ({job.tag.letter()})" }

fn question_text(question: Question, today: Day) -> Text {
  match question {
    :tip(direction) => {
      minutes = schedule.righting_the_bike + schedule.per_item_lifted * today.load.items.size
      fragile = today.load.jobs().filter(each => each.cargo.is_fragile)
      damage = if fragile.is_empty() { "" } else { ", and breaks {board_view.letters(fragile)}" }
      "Riding {choices_view.arrow(direction)} will tip the bike! That costs {minutes} min{damage}. Do it anyway?"
    }
    :give_up => "Leave {name(today.ground[0].job)} here, and lose the fare?"
    :quit => "Quit the game? Nothing is saved."
  }
}

fn notice_text(notice: Notice, load: Pile) -> (Text, Style) {
  match notice {
    :blocked(obstacle) => (obstacle_text(obstacle, load), palette.caution)
    :delivered(delivery, lifted, none) => {
      late = if delivery.time > delivery.job.due { " late" } else { "" }
      digging = if lifted == 0 {
        ""
      } else {
        " Digging took {lifted * schedule.per_item_lifted} min. Now reload."
      }

      (
        "Delivered the {delivery.job.cargo.title}{late} for ${delivery.paid}.{digging}",
        palette.good,
      )
    }
    :spilled(broken, none) => {
      damage = if broken.is_empty() {
        "Nothing broke"
      } else {
        "That's the end of the {broken.map(each => each.cargo.title).join(", ")}"
      }

      ("Crash! {damage}.", palette.bad)
    }
    // These two share the line with a withdrawal, so they're terse and use the board's short names.
    :delivered(delivery, lifted, some(missed)) => {
      terms = if delivery.time > delivery.job.due { "late," } else { "for" }
      minutes = lifted * schedule.per_item_lifted
      done = "Delivered {delivery.job.cargo.name} {terms} ${delivery.paid}, dug {minutes} min."
      ("{done} {withdrawal_text(missed)}", palette.caution)
    }
    :spilled(broken, some(missed)) => {
      names = broken.map(each => each.cargo.name).join(", ")
      damage = if broken.is_empty() { "Nothing broke" } else { "Broke {names}" }
      ("Crash! {damage}. {withdrawal_text(missed)}", palette.bad)
    }
    :withdrawn(job) => (withdrawal_text(job), palette.caution)
    :nothing_here => ("Nobody here needs you. Pick up at a +, and deliver at a ⌂.", palette.plain)
    :nothing_to_lift => ("There's nothing on the bike.", palette.plain)
    :following_nothing => ("You're following nothing. Tab follows a job.", palette.plain)
    :no_way(job) => ("There's no way to the door for {name(job)} with this load.", palette.caution)
    :way_not_mapped(job) =>
      ("The way for {name(job)} isn't mapped yet. Explore it with the arrows.", palette.plain)
    :already_there(job) => ("You're already there, at the door for {name(job)}.", palette.plain)
  }
}

fn withdrawal_text(job: Job) -> Text { "Someone else has taken the {job.cargo.title}." }

fn obstacle_text(obstacle: Obstacle, load: Pile) -> Text {
  match obstacle {
    :no_road => "There's no road that way."
    :too_wide(gap) => "That won't fit: the load is {load.width()} wide, and the gap is {gap}."
    :too_tall(headroom) =>
      "That won't fit: the load is {load.height()} high, and the headroom is {headroom}."
  }
}

// What Space would do, if the bike is at a door.
fn doorstep_text(today: Day) -> Text? {
  if today.wanted_here() is some(index) {
    job = today.load.items[index].job
    above = today.load.burying(index).size
    if above == 0 { return "Space delivers {name(job)}." }
    return "Space digs out {name(job)}: {above.with_noun("item", "items")} to lift, {above * schedule.per_item_lifted} min."
  }

  today.offer_here().map(index => "Space picks up {name(today.offers[index])}.")
}

fn closing_text(today: Day) -> Text {
  if today.clock >= schedule.closing - 60 {
    "Work stops at {schedule.time_text(schedule.closing)}."
  } else {
    ""
  }
}

fn packing_text(today: Day) -> Text {
  job = today.ground[0].job
  if not today.can_hand_back() { return "Strap {name(job)} back on." }
  care = if job.cargo.is_fragile { ", fragile" } else { "" }
  "{job.tag.letter()}, {job.cargo.title}{care}: \"{request(job.cargo)}\""
}
