// Compares the times, fares and ways on the screen with the slow model, and with what then happens.
import ../app { App, Command }
import ../handling
import ../job { Job }
import ../schedule
import ./screen { screen_of }
import ./slow_model { model_misses, model_time, model_trip }

// Each time and fare has to be the model's, and the time no later than the best that the real city
// allows. A late one has to stand out both with color and without.
pub fn check_times(game: App) {
  screen = screen_of(game)
  load = game.shown_load()
  is_refused = handling.obstacle(load, game.day.city.at(game.day.spot)) is not none
  for job in game.day.open_jobs() {
    (fare, shown) = screen.fare_and_time(job.tag)
    usual_fare = "${if game.day.clock > job.due { job.fare / 2 } else { job.fare }}"
    if is_refused or not (game.day.offers.has(job) or load.jobs().has(job)) {
      expect shown == "" and fare == usual_fare
    } else if model_time(game, :charted, job) is some((minute, is_sure)) {
      expect shown == "{schedule.time_text(minute)}{if is_sure { "" } else { "?" }}"
      style = screen.time_style(job.tag)
      expect style.reverse == (minute > job.due) and (style.color is :red) == (minute > job.due)
      expect fare == if model_misses(game, job) { "$0" } else { usual_fare }
      expect model_time(game, :real, job) is not some((best, _)) or minute <= best
    } else {
      expect shown == "no way" and fare == usual_fare and model_time(game, :real, job) is none
    }
  }
}

// Follows each job in turn, and tries g on a copy. The game has to be waiting for a move.
pub fn check_rides(take game: App) {
  while game.followed is not none { game.handle(:next_job) }
  for job in game.day.open_jobs() {
    game.handle(:next_job)
    expect game.followed == job
    check_ride(game, job)
  }
}

fn check_ride(game: App, job: Job) {
  today = game.day
  is_aboard = today.load.jobs().has(job)
  door = if is_aboard { job.to } else { job.from }
  var by_g = copy game, by_arrows = copy game
  by_g.handle(:go)
  if model_trip(game, :charted, job)?.there.is_mapped != true {
    expect by_g.day == today and by_g.notice is some(:no_way(_) | :way_not_mapped(_))
    return
  }

  for move in game.followed_way()?.moves else panic("a way is drawn") {
    if not is_still_on(by_arrows, job) { break }
    expect by_arrows.day.verdict(move) is :clear
    by_arrows.handle(:arrow(move))
  }

  expect by_g.day == by_arrows.day and by_g.question is none
  if is_still_on(by_g, job) { expect by_g.day.spot == door }
  (fare, time) = screen_of(game).fare_and_time(job.tag)
  if time.ends_with("?") or time == "no way" { return }

  // A sure time is met, and the trip goes unpaid just when the row said so.
  rest: List<Command> = if is_aboard { [:act] } else { [:act, :arrow(:north), :act, :go, :act] }
  for command in rest {
    if is_still_on(by_g, job) { by_g.handle(command) }
  }

  delivery = by_g.day.deliveries[today.deliveries.size..].first_where(each => each.job == job)
  expect (delivery is none) == (fare == "$0")
  if delivery is some(made) {
    expect schedule.time_text(made.time) == time and made.paid > 0
  }
}

fn is_still_on(game: App, job: Job) -> Bool {
  game.phase() is not :evening and game.day.open_jobs().has(job)
}
