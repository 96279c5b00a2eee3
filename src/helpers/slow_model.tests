// A slow model of ways and times, written from the rules. It shares no search with the game, and
// has its own numbers, so that a slip in one isn't in both.
import ../app { App }
import ../city { Terrain }
import ../grid { Direction, Spot }
import ../handling
import ../job { Job }
import ../pile { Pile }

// Whether to go by the rider's map, or by the city as it really is.
pub type Knowledge = charted | real

fn terrain(game: App, knowledge: Knowledge, spot: Spot) -> Terrain {
  if knowledge is :real or game.day.chart.has(spot) { return game.day.city.at(spot) }
  if 1 <= spot.x <= 23 and 1 <= spot.y <= 13 { :avenue } else { :building }
}

// The column in which every road counts as a bridge. This goes by the water, and not by which
// squares the game calls bridges.
fn canal_column(game: App, knowledge: Knowledge) -> Int? {
  city.spots().first_where(spot => terrain(game, knowledge, spot) is :canal)?.x
}

pub data ModelWay { minutes: Int, last_heading: Direction, is_mapped: Bool }

// The quickest ways. This goes minute by minute through all the places that the bike could be.
fn model_ways(
  game: App,
  knowledge: Knowledge,
  load: Pile,
  from: Spot,
  facing: Direction,
  door: Spot,
) -> List<ModelWay> {
  var due = Map<Int, List<(Spot, Direction, Bool)>>(), seen = Set<(Spot, Direction, Bool)>()
  due[0] = [(from, facing, true)]
  canal_x = canal_column(game, knowledge)
  var minute = 0
  while not due.is_empty() {
    places = due.swap_remove(minute) else []
    arrived = Set.of(places.filter(place => place.0 == door))
    if not arrived.is_empty() {
      return arrived.map(place => {
        ModelWay { minutes: minute, last_heading: place.1, is_mapped: place.2 }
      })
    }

    for (spot, heading, is_mapped) in places {
      if seen.has((spot, heading, is_mapped)) { continue }
      seen.add((spot, heading, is_mapped))
      for move in Direction.all {
        (next, turn) = (spot.next(move), heading.turn_to(move))
        (here, ahead) = (terrain(game, knowledge, spot), terrain(game, knowledge, next))
        if handling.judge(load, here, turn, ahead) is not :clear { continue }
        is_still_mapped = is_mapped and (next == door or game.day.chart.has(next))
        queue = if canal_x == next.x { 8 } else { 0 }
        later = minute + queue + if turn is :back { 6 } else { 2 }
        due.get_or_insert(later, []).push((next, move, is_still_mapped))
      }
    }

    minute += 2
  }

  []
}

// A way to a job's next door, and for a waiting job the way on from there, if there's one.
pub data ModelTrip { there: ModelWay, onward: ModelWay? }

// The quickest trip that begins with a quickest way to the next door. Mapped ways come first.
pub fn model_trip(game: App, knowledge: Knowledge, job: Job) -> ModelTrip? {
  today = game.day
  load = game.shown_load()
  is_aboard = load.jobs().has(job)
  door = if is_aboard { job.to } else { job.from }
  var alone = Pile.new(), trips = List<ModelTrip>()
  alone.strap(job, :top)
  for there in model_ways(game, knowledge, load, today.spot, today.heading, door) {
    trips.push(ModelTrip { there, onward: none })
    if is_aboard { continue }
    for onward in model_ways(game, knowledge, alone, door, there.last_heading, job.to) {
      trips.push(ModelTrip { there, onward })
    }
  }

  trips.min_by(trip => match trip.onward {
    some(onward) => (0, onward.minutes, not trip.there.is_mapped, not onward.is_mapped)
    none => (1, 0, not trip.there.is_mapped, false)
  })
}

// When the job would be delivered, and whether that's sure.
pub fn model_time(game: App, knowledge: Knowledge, job: Job) -> (Int, Bool)? {
  ModelTrip { there, onward } = try model_trip(game, knowledge, job)
  arrival = game.day.clock + there.minutes
  var load = game.shown_load()
  if load.jobs().find(job) is some(index) {
    return (arrival + 10 * load.unload(index).size, there.is_mapped)
  }

  has_cargo = not game.day.load.items.is_empty() or game.phase() is :packing
  onward.map(way => (arrival + way.minutes, there.is_mapped and way.is_mapped and not has_cargo))
}

// Whether the trip that gives the job its time would come too late to be paid at all.
pub fn model_misses(game: App, job: Job) -> Bool {
  ModelTrip { there, onward } = model_trip(game, :charted, job) else return false
  at_door = game.day.clock + there.minutes
  if game.shown_load().jobs().has(job) { return at_door >= 18 * 60 }
  onward is some(way) and (at_door > job.due or at_door + way.minutes >= 18 * 60)
}
