// The score, and the page of results at the end of a day.
import ../app { App }
import ../helpers/city_seven {
  idle_day, sofa_aboard, sofa_delivered, sofa_delivered_late, sofa_route,
}
import ../helpers/courier
import ../helpers/screen { press }
import ../schedule

test "the results follow the last move of the day" {
  var game = App.new(1)
  while game.phase() is :riding {
    game.handle(:arrow(if game.day.heading is :east { :west } else { :east }))
  }

  expect press(edit game, " ").contains("The day's fares came to $0.")
  expect press(edit game, "y").contains("Day 2  08:00")
}

test "a late sofa counts for half its $32 wherever the score is shown" {
  var game = App.new(7)
  at_the_door = press(edit game, sofa_delivered_late)
  expect at_the_door.contains("Delivered the sofa late for $16.")
  expect at_the_door.contains("Fares $16\n")

  results = press(edit game, "ad".repeat(30))
  expect results.contains("The day's fares came to $16.")
  expect results.contains("12:44 sofa        $16 late")

  expect press(edit game, "y").contains("Day 2  08:00  Fares $0\n")
  expect press(edit game, "ad".repeat(60)).contains("before this one paid $16.")
}

test "a sofa that's delivered on the minute that it's due isn't called late" {
  var game = App.new(7)
  dawdling = "{"da".repeat(13)}dddaaar "
  at_the_door = press(edit game, "{sofa_aboard}{dawdling}{sofa_route} ")
  expect game.day.clock == game.day.deliveries[0].job.due
  expect at_the_door.contains("Delivered the sofa for $32.")
  expect press(edit game, "ad".repeat(40)).contains("11:50 sofa        $32\n")

  // It's still the best day after two with no fares.
  two_more_days = "y{"ad".repeat(60)}".repeat(2)
  expect press(edit game, two_more_days).contains("before this one paid $32.")
}

test "the results list each delivery, and the best day so far" {
  var game = App.new(7)
  courier.work_all_day(edit game, 3)
  results = press(edit game, "")
  first_day = game.day
  for delivery in first_day.deliveries {
    expect results.contains("{schedule.time_text(delivery.time)} {delivery.job.cargo.title}")
  }

  game.handle(:yes)
  courier.work_all_day(edit game, 1)
  expect press(edit game, "").contains("before this one paid ${first_day.earnings()}.")
  _ = press(edit game, "qy")
  expect game.has_quit
}

// In city 7 the day ends at 18:04, as the sofa is lifted off.
const day_ending_on_a_lift = "{sofa_aboard}{"da".repeat(48)}dr"

test "an Esc or an n that was meant for packing does nothing at the results" {
  var game = App.new(7)
  results = press(edit game, day_ending_on_a_lift)
  expect results.contains("Day 1  18:04") and results.contains("Still with you 1 ")
  for key in ["\x1b", "n"] {
    expect press(edit game, key).lines == results.lines
    expect not game.has_quit and game.question is none
  }
}

test "the results have a word for a day with no fares, and for a poor one" {
  var idle = App.new(7), poor = App.new(7)
  expect press(edit idle, idle_day).contains("It was a nice day for a ride.")
  results = press(edit poor, "{sofa_delivered}{"ad".repeat(49)}")
  expect results.contains("The day's fares came to $32.")
  expect results.contains("That nearly covers the petrol.")
}

test "at the results, a y that closes the help doesn't start the next day" {
  var game = App.new(7)
  results = press(edit game, idle_day)
  expect press(edit game, "?").contains("Press Space to ride.")
  expect press(edit game, "y").lines == results.lines
  expect press(edit game, "y").contains("Day 2  08:00")
}
