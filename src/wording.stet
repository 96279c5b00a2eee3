// The two lines at the bottom of the screen: what's going on, and which keys work.
import extra/tui { Style }
import ./app { App, Notice, Question }
import ./day { Day, Delivery }
import ./handling { Obstacle }
import ./job { Cargo, Job }
import ./labels
import ./palette
import ./pile { Pile }
import ./schedule

table request(cargo: Cargo) -> Str {
  :eggs   => "Three hundred eggs. I have counted them."
  :cake   => "The wedding has already started."
  :hens   => "Don't talk to them, it only sets them off."
  :rice   => "It's heavier than it looks. It looks heavy."
  :gas    => "It's nearly empty. Nearly."
  :palm   => "It was smaller when I bought it."
  :ladder => "My brother is still on the roof."
  :mirror => "Seven years, if you drop it. Yours, not mine."
  :goat   => "She knows the way, but she won't tell you."
  :telly  => "The match starts soon."
  :granny => "I rode these lanes before you were born."
  :carpet => "There's nobody in it."
  :fridge => "I didn't have time to empty it."
  :sofa   => "You've got room for one sofa, surely?"
}

pub fn message(game: App) -> (Text, Style) {
  today = game.day
  if game.question is some(question) { return (question_text(question, today), palette.alarm) }
  if news_text(game.notice, game.withdrawn, game.shown_load()) is some(news) { return news }
  match game.phase() {
    :riding => (doorstep_text(today) else closing_text(today), palette.strong)
    :packing => (packing_text(today), palette.strong)
    :evening => ("", palette.plain)
  }
}

pub fn keys(game: App) -> Text {
  if game.question is not none { return "y yes   n no" }
  has_news = game.notice is not none or game.withdrawn is not none
  match game.phase() {
    // News has taken the line above, and mustn't hide what Space would cost.
    :riding if has_news and doorstep_text(game.day) is some(text) => text
    :riding => "arrows ride  Space pick up/deliver  Tab follow  g go  r repack  ? help  q quit"
    :packing => "←↑→ choose   Space strap   Tab next item   ↓ lift one off   x leave it   ? help"
    :evening => "y ride again tomorrow   q quit"
  }
}

fn name(job: Job) -> Text { "the {job.cargo.title} ({job.tag.letter()})" }

fn question_text(question: Question, today: Day) -> Text {
  match question {
    :tip(direction) => {
      minutes = schedule.righting_the_bike + schedule.per_item_lifted * today.load.items.size
      fragile = today.load.jobs().filter(each => each.cargo.is_fragile)
      damage = if fragile.is_empty() { "" } else { ", and breaks {labels.letters(fragile)}" }
      "Riding {labels.arrow(direction)} will tip the bike! That costs {minutes} min{damage}. Do it anyway?"
    }
    :give_up => "Leave {name(today.ground[0].job)} here, and lose the fare?"
    :quit => "Quit the game? Nothing is saved."
  }
}

// What the last command did, and then which job was withdrawn in the meantime.
fn news_text(notice: Notice?, withdrawn: Job?, load: Pile) -> (Text, Style)? {
  job = withdrawn else return notice_text(try notice, load, is_terse: false)
  taken = "Someone else has taken the {job.cargo.title}."
  first = notice else return (taken, palette.caution)
  (text, style) = notice_text(first, load, is_terse: true)

  // The line is no longer all good news.
  ("{text} {taken}", if style == palette.good { palette.caution } else { style })
}

// A notice that shares its line has to be terse, and so uses the board's short names.
fn notice_text(notice: Notice, load: Pile, is_terse: Bool) -> (Text, Style) {
  match notice {
    :blocked(obstacle) => (obstacle_text(obstacle, load), palette.caution)
    :delivered(delivery, lifted) => (delivery_text(delivery, lifted, is_terse), palette.good)
    :spilled(broken) => ("Crash! {damage_text(broken, is_terse)}.", palette.bad)
    :nothing_here => ("Nobody here needs you. Pick up at a +, and deliver at a ⌂.", palette.plain)
    :nothing_to_lift => ("There's nothing on the bike.", palette.plain)
    :following_nothing => ("You're following nothing. Tab follows a job.", palette.plain)
    :no_way(job) => ("There's no way to the door for {name(job)} with this load.", palette.caution)
    :way_not_mapped(job) =>
      ("The way for {name(job)} isn't mapped yet. Explore it with the arrows.", palette.plain)
    :already_there(job) => ("You're already there, at the door for {name(job)}.", palette.plain)
  }
}

fn delivery_text(delivery: Delivery, lifted: Size, is_terse: Bool) -> Text {
  (cargo, paid) = (delivery.job.cargo, delivery.paid)
  is_late = delivery.is_late()
  minutes = lifted * schedule.per_item_lifted
  if is_terse {
    return "Delivered {cargo.name} {if is_late { "late," } else { "for" }} ${paid}, dug {minutes} min."
  }

  digging = if lifted == 0 { "" } else { " Digging took {minutes} min. Now reload." }
  "Delivered the {cargo.title}{if is_late { " late" } else { "" }} for ${paid}.{digging}"
}

fn damage_text(broken: [Job], is_terse: Bool) -> Text {
  if broken.is_empty() { return "Nothing broke" }
  names = broken.map(job => if is_terse { job.cargo.name } else { job.cargo.title }).join(", ")
  if is_terse { "Broke {names}" } else { "That's the end of the {names}" }
}

fn obstacle_text(obstacle: Obstacle, load: Pile) -> Text {
  match obstacle {
    :no_road => "There's no road that way."
    :too_wide(gap) => "That won't fit: the load is {load.width()} wide, and the gap is {gap}."
    :too_tall(headroom) =>
      "That won't fit: the load is {load.height()} high, and the headroom is {headroom}."
  }
}

// What Space would do, if the bike is at a door.
fn doorstep_text(today: Day) -> Text? {
  if today.wanted_here() is some(index) {
    job = today.load.items[index].job
    above = today.load.burying(index).size
    if above == 0 { return "Space delivers {name(job)}." }
    return "Space digs out {name(job)}: {above.with_noun("item", "items")} to lift, {above * schedule.per_item_lifted} min."
  }

  today.offer_here().map(index => "Space picks up {name(today.offers[index])}.")
}

fn closing_text(today: Day) -> Text {
  if today.clock >= schedule.closing - 60 {
    "Work stops at {schedule.time_text(schedule.closing)}."
  } else {
    ""
  }
}

fn packing_text(today: Day) -> Text {
  job = today.ground[0].job
  if not today.can_hand_back() { return "Strap {name(job)} back on." }
  care = if job.cargo.is_fragile { ", fragile" } else { "" }
  "{job.tag.letter()}, {job.cargo.title}{care}: \"{request(job.cargo)}\""
}
