// Compares the times and ways on the screen with a slow model, and with what then happens.
import extra/tui { Style }
import ./app { App, Command }
import ./city { Terrain }
import ./grid { Direction, Spot }
import ./handling
import ./job { Job }
import ./pile { Pile }
import ./promises { fare_and_time }
import ./schedule
import ./view

// Whether to go by the rider's map, or by the city as it really is.
type Knowledge = charted | real

fn terrain(game: App, knowledge: Knowledge, spot: Spot) -> Terrain {
  if knowledge is :real or game.day.chart.has(spot) { return game.day.city.at(spot) }
  if 1 <= spot.x <= 23 and 1 <= spot.y <= 13 { :avenue } else { :building }
}

// The column in which every road counts as a bridge. This goes by the water, and not by which
// squares the game calls bridges.
fn canal_column(game: App, knowledge: Knowledge) -> Int? {
  city.spots().first_where(spot => terrain(game, knowledge, spot) is :canal)?.x
}

data ModelWay { minutes: Int, last_heading: Direction, is_mapped: Bool }

// The quickest ways. This goes minute by minute through all the places that the bike could be.
fn model_ways(
  game: App,
  knowledge: Knowledge,
  load: Pile,
  from: Spot,
  facing: Direction,
  door: Spot,
) -> List<ModelWay> {
  var due = Map<Int, List<(Spot, Direction, Bool)>>(), seen = Set<(Spot, Direction, Bool)>()
  due[0] = [(from, facing, true)]
  canal_x = canal_column(game, knowledge)
  var minute = 0
  while not due.is_empty() {
    places = due.swap_remove(minute) else []
    arrived = Set.of(places.filter(place => place.0 == door))
    if not arrived.is_empty() {
      return arrived.map(place => {
        ModelWay { minutes: minute, last_heading: place.1, is_mapped: place.2 }
      })
    }

    for (spot, heading, is_mapped) in places {
      if seen.has((spot, heading, is_mapped)) { continue }
      seen.add((spot, heading, is_mapped))
      for move in Direction.all {
        (next, turn) = (spot.next(move), heading.turn_to(move))
        (here, ahead) = (terrain(game, knowledge, spot), terrain(game, knowledge, next))
        if handling.judge(load, here, turn, ahead) is not :clear { continue }
        is_still_mapped = is_mapped and (next == door or game.day.chart.has(next))
        queue = if canal_x == next.x { 8 } else { 0 }
        later = minute + queue + if turn is :back { 6 } else { 2 }
        due.get_or_insert(later, []).push((next, move, is_still_mapped))
      }
    }

    minute += 2
  }

  []
}

// A way to a job's next door, and for a waiting job the way on from there, if there's one.
data ModelTrip { there: ModelWay, onward: ModelWay? }

// The quickest trip that begins with a quickest way to the next door. Mapped ways come first.
fn model_trip(game: App, knowledge: Knowledge, job: Job) -> ModelTrip? {
  today = game.day
  load = game.shown_load()
  is_aboard = load.jobs().has(job)
  door = if is_aboard { job.to } else { job.from }
  var alone = Pile.new(), trips = List<ModelTrip>()
  alone.strap(job, :top)
  for there in model_ways(game, knowledge, load, today.spot, today.heading, door) {
    trips.push(ModelTrip { there, onward: none })
    if is_aboard { continue }
    for onward in model_ways(game, knowledge, alone, door, there.last_heading, job.to) {
      trips.push(ModelTrip { there, onward })
    }
  }

  trips.min_by(trip => match trip.onward {
    some(onward) => (0, onward.minutes, not trip.there.is_mapped, not onward.is_mapped)
    none => (1, 0, not trip.there.is_mapped, false)
  })
}

// When the job would be delivered, and whether that's sure.
fn model_time(game: App, knowledge: Knowledge, job: Job) -> (Int, Bool)? {
  ModelTrip { there, onward } = try model_trip(game, knowledge, job)
  arrival = game.day.clock + there.minutes
  var load = game.shown_load()
  if load.jobs().find(job) is some(index) {
    return (arrival + 10 * load.unload(index).size, there.is_mapped)
  }

  has_cargo = not game.day.load.items.is_empty() or game.phase() is :packing
  onward.map(way => (arrival + way.minutes, there.is_mapped and way.is_mapped and not has_cargo))
}

// Whether the trip that gives the job its time would come too late to be paid at all.
fn model_misses(game: App, job: Job) -> Bool {
  ModelTrip { there, onward } = model_trip(game, :charted, job) else return false
  at_door = game.day.clock + there.minutes
  if game.shown_load().jobs().has(job) { return at_door >= 18 * 60 }
  onward is some(way) and (at_door > job.due or at_door + way.minutes >= 18 * 60)
}

// The fare and the time in the job's row.
fn shown_for(game: App, job: Job) -> (Text, Text) { fare_and_time(view.draw(game), Int(job.tag)) }

fn style_of(game: App, job: Job, time: Str) -> Style {
  row = view.draw(game).runs()[16 + Int(job.tag)]
  (row.first_where(run => run.text == time) else panic("the time has a style of its own")).style
}

// Each time and fare has to be the model's, and the time no later than the best that the real city
// allows. A late one has to stand out both with color and without.
pub fn check_times(game: App) {
  load = game.shown_load()
  is_refused = handling.obstacle(load, game.day.city.at(game.day.spot)) is not none
  for job in game.day.open_jobs() {
    (fare, shown) = shown_for(game, job)
    usual_fare = "${if game.day.clock > job.due { job.fare / 2 } else { job.fare }}"
    if is_refused or not (game.day.offers.has(job) or load.jobs().has(job)) {
      expect shown == "" and fare == usual_fare
    } else if model_time(game, :charted, job) is some((minute, is_sure)) {
      expect shown == "{schedule.time_text(minute)}{if is_sure { "" } else { "?" }}"
      style = style_of(game, job, shown)
      expect style.reverse == (minute > job.due) and (style.color is :red) == (minute > job.due)
      expect fare == if model_misses(game, job) { "$0" } else { usual_fare }
      expect model_time(game, :real, job) is not some((best, _)) or minute <= best
    } else {
      expect shown == "no way" and fare == usual_fare and model_time(game, :real, job) is none
    }
  }
}

// Follows each job in turn, and tries g on a copy. The game has to be waiting for a move.
pub fn check_rides(take game: App) {
  while game.followed is not none { game.handle(:skip) }
  for job in game.day.open_jobs() {
    game.handle(:skip)
    expect game.followed == job
    check_ride(game, job)
  }
}

fn check_ride(game: App, job: Job) {
  today = game.day
  is_aboard = today.load.jobs().has(job)
  door = if is_aboard { job.to } else { job.from }
  var by_g = copy game, by_arrows = copy game
  by_g.handle(:go)
  if model_trip(game, :charted, job)?.there.is_mapped != true {
    expect by_g.day == today and by_g.notice is some(:no_way(_) | :way_not_mapped(_))
    return
  }

  for move in game.followed_way()?.moves else panic("a way is drawn") {
    if not is_still_on(by_arrows, job) { break }
    expect by_arrows.day.verdict(move) is :clear
    by_arrows.handle(:arrow(move))
  }

  expect by_g.day == by_arrows.day and by_g.question is none
  if is_still_on(by_g, job) { expect by_g.day.spot == door }
  (fare, time) = shown_for(game, job)
  if time.ends_with("?") or time == "no way" { return }

  // A sure time is met, and the trip goes unpaid just when the row said so.
  rest: List<Command> = if is_aboard { [:act] } else { [:act, :arrow(:north), :act, :go, :act] }
  for command in rest {
    if is_still_on(by_g, job) { by_g.handle(command) }
  }

  delivery = by_g.day.deliveries[today.deliveries.size..].first_where(each => each.job == job)
  expect (delivery is none) == (fare == "$0")
  if delivery is some(made) {
    expect schedule.time_text(made.time) == time and made.paid > 0
  }
}

fn is_still_on(game: App, job: Job) -> Bool {
  game.phase() is not :evening and game.day.open_jobs().has(job)
}
