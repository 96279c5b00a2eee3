// What each claim on `App.handle` says, in the same order. `before` and `after` are the game on
// either side of the command.
part of app

spec fn can_steer(game: App) -> Bool {
  game.phase() is :riding and not game.shows_help and game.question is none | some(:tip(_))
}

// Whether the game is in that phase, with no page or question to take the next key.
spec fn is_free_in(game: App, phase: Phase) -> Bool {
  game.phase() == phase and not game.shows_help and game.question is none
}

// **No surprise spills**

// The bike tips only at a yes to a warning, and the way that the warning named.
spec fn tips_only_at_a_yes(before: App, command: Command, after: App) -> Bool {
  if after.day.spills > before.day.spills {
    command is :yes and before.question is some(:tip(direction)) and after.day.heading == direction
  }
}

// A warning is about the move that was just tried, so it only lasts until the next command.
spec fn warns_only_of_this_move(command: Command, after: App) -> Bool {
  if after.question is some(:tip(direction)) {
    command == :arrow(direction) and after.day.verdict(direction) is :tips
  }
}

spec fn nothing_covers_a_warning(after: App) -> Bool {
  if after.question is some(:tip(_)) { after.phase() is :riding and not after.shows_help }
}

// Riding: **Fit**, **Corners** and **Bridges**

// On the road, an arrow does just what the verdict says.
spec fn arrow_obeys_the_verdict(before: App, command: Command, after: App) -> Bool {
  if command is :arrow(direction) and can_steer(before) {
    match before.day.verdict(direction) {
      :clear => after.day.spot == before.day.spot.next(direction) and after.day.heading == direction
      :tips => identical(after.day, before.day) and after.question == :tip(direction)
      :blocked(_) => identical(after.day, before.day) and after.question is none
    }
  }
}

// An arrow takes 8 more minutes just when it rides onto a bridge.
spec fn arrow_takes_its_time(before: App, command: Command, after: App) -> Bool {
  if command is :arrow(direction)
      and can_steer(before)
      and before.day.verdict(direction) is :clear {
    after.day.clock
      == before.day.clock + ways.move_time(after.day.city, bike_in(before.day), direction)
  }
}

// Nothing but an arrow or g moves the bike, until the next day.
spec fn moves_only_by_arrow_or_g(before: App, command: Command, after: App) -> Bool {
  if after.day.spot != before.day.spot and after.past_earnings == before.past_earnings {
    (command is :arrow(_) and can_steer(before)) or (command is :go and is_free_in(before, :riding))
  }
}

// Following a job, and **The same ride** with g

spec fn following_takes_no_time(before: App, command: Command, after: App) -> Bool {
  if command is :next_job and is_free_in(before, :riding) { identical(after.day, before.day) }
}

// g rides just when the drawn way is mapped, and then takes what its moves cost in the real city,
// unless the job or the day ends first. With no door in the canal's column, that's the time that
// was worked out for it. At any other time it leaves the day alone.
spec fn g_rides_just_a_mapped_way(before: App, command: Command, after: App) -> Bool {
  if command is :go {
    if is_free_in(before, :riding) and before.followed_way() is some(way) and way.is_mapped {
      if after.followed is not none and after.phase() is not :evening {
        after.day.clock
            == before.day.clock + ways.riding_time(after.day.city, bike_in(before.day), way.moves)
          and (after.day.clock == before.day.clock + way.minutes
            or not follows_job_off_canal(before))
      }
    } else {
      identical(after.day, before.day) and after.followed == before.followed
    }
  }
}

// g never changes the load, the fares or the count of spills.
spec fn g_only_rides(before: App, command: Command, after: App) -> Bool {
  if command is :go and is_free_in(before, :riding) { only_rode(before, after) }
}

// Packing: **Fit** and **Digging**

// A waiting job can be picked up at its door whatever the load, and nowhere else.
spec fn picks_up_just_at_the_door(before: App, command: Command, after: App) -> Bool {
  if command is :act
      and is_free_in(before, :riding)
      and after.day.deliveries == before.day.deliveries {
    (after.day.ground.size == 1) == before.day.offers.any(offer => offer.from == before.day.spot)
  }
}

// An item is strapped to the chosen side if it fits there.
spec fn straps_on_just_what_fits(before: App, command: Command, after: App) -> Bool {
  if command is :act and is_free_in(before, :packing) {
    if handling.fits(before.shown_load(), after.day.city.at(after.day.spot)) {
      after.day.load == before.shown_load()
    } else {
      identical(after.day, before.day)
    }
  }
}

// Repacking lifts one item at a time, and charges for just that one.
spec fn lifts_one_item(before: App, command: Command, after: App) -> Bool {
  if command is :lift and after.day != before.day {
    after.day.load.items.size == before.day.load.items.size - 1
      and after.day.clock == before.day.clock + 10
  }
}

// **Fares**

// What's been paid stays paid, and a day's total goes on record as the next begins.
spec fn keeps_what_was_paid(before: App, command: Command, after: App) -> Bool {
  if after.past_earnings != before.past_earnings {
    command is :yes
      and before.phase() is :evening
      and after.past_earnings == before.past_earnings + [before.day.earnings()]
      and after.day.deliveries.is_empty()
  } else if after.day.deliveries != before.day.deliveries {
    command is :act
      and after.day.deliveries.last() is some(delivery)
      and after.day.deliveries == before.day.deliveries + [delivery]
      and delivery.job.to == before.day.spot
  }
}

// Cargo that's been brought to its address is always taken, however late.
spec fn delivers_just_at_the_address(before: App, command: Command, after: App) -> Bool {
  if command is :act and is_free_in(before, :riding) {
    (after.day.deliveries.size == before.day.deliveries.size + 1)
      == before.day.load.items.any(item => item.job.to == before.day.spot)
  }
}

// Losing cargo

// No cargo is lost without a yes to a question about it, and then only what that question named.
// Otherwise an offer can only lapse.
spec fn loses_cargo_only_at_a_yes(before: App, command: Command, after: App) -> Bool {
  match before.question {
    some(:give_up) if command is :yes => every job in after.day.lost {
      before.day.lost.has(job) or job == before.day.ground[0].job
    }
    some(:tip(_)) if command is :yes => day.only_breaks(before.day, after.day)
    none if command is :go and is_free_in(before, :riding) =>
      loses_only_overdue(before.day, after.day)
    else => day.only_lapses(before.day, after.day)
  }
}

// The question about giving up a job comes up only when the rider tries to leave its cargo.
spec fn asks_to_give_up_only_on_leaving(command: Command, after: App) -> Bool {
  if after.question is some(:give_up) { command is :leave | :no }
}

// **No silent withdrawals**

// Whatever the command, a waiting job that's followed stays open or the rider is told, and no page
// or question comes up to hide that.
spec fn tells_of_a_withdrawal(before: App, after: App) -> Bool {
  if before.followed is some(job)
      and before.day.offers.has(job)
      and before.phase() is not :evening {
    is_open(after.day, job)
      or (after.withdrawn == job
        and after.question is none
        and (before.shows_help or not after.shows_help))
  }
}

// **Quitting**

// At any time of day, it takes a yes to the question, and that's enough.
spec fn quits_just_at_a_yes(before: App, command: Command, after: App) -> Bool {
  after.has_quit == (before.has_quit or (command is :yes and before.question is some(:quit)))
}

spec fn only_q_asks_to_quit(before: App, command: Command, after: App) -> Bool {
  (after.question is some(:quit)) == (command is :quit and before.question is none)
}

spec fn help_never_covers_quitting(after: App) -> Bool {
  if after.question is some(:quit) { not after.shows_help }
}

spec fn any_command_answers_quitting(before: App, after: App) -> Bool {
  if before.question is some(:quit) {
    after.question is none and after.shows_help == before.shows_help
  }
}

// Neither asking nor answering touches the map, the fares or the day.
spec fn asking_to_quit_changes_nothing(before: App, command: Command, after: App) -> Bool {
  if command is :quit or before.question is some(:quit) {
    identical(after, App {
      ..before,
      question: after.question,
      notice: none,
      withdrawn: none,
      shows_help: after.shows_help,
      has_quit: after.has_quit,
    })
  }
}

// The results

// At the results, a yes starts the next day, and commands for riding or packing do nothing.
spec fn only_a_yes_leaves_the_results(before: App, command: Command, after: App) -> Bool {
  if is_free_in(before, :evening) {
    match command {
      :yes => after.past_earnings.size == before.past_earnings.size + 1
      :help | :quit => true
      else => identical(after, App { ..before, notice: none, withdrawn: none })
    }
  }
}
