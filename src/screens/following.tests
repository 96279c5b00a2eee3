// Following a job with Tab, its drawn way, and riding there with g.
import ../app { App }
import ../helpers/city_seven {
  asked_to_give_up, hung_on_the_left, idle_morning, sofa_aboard, sofa_at_dusk, sofa_picked_up,
  sofa_route,
}
import ../helpers/screen { press }

test "Tab follows each job by letter, and then none, and takes no time" {
  var game = App.new(7)
  morning = game.day
  expect press(edit game, "").marked_rows() == ""
  for letter in ["A", "B", "C", "D", "E", "F", "", "A"] {
    expect press(edit game, "\t").marked_rows() == letter and game.day == morning
  }
}

test "a job is still followed when it's picked up, lifted off or handed back" {
  var game = App.new(7)
  for keys in ["\taaaaaa", " ", "\t", " ", "r", "x"] {
    expect press(edit game, keys).marked_rows() == "A"
  }

  expect game.day.offers.size == 6
}

test "a job that has ended in any way is no longer followed, though its letter is reused" {
  (before, letter, ending) = each(
    ("\t{sofa_aboard}{sofa_route}", "A", " "),
    ("\t{asked_to_give_up}", "A", "y"),
    ("{hung_on_the_left}\t\t\tw", "C", "y"),
    ("\t{idle_morning}a", "A", "a"),
  )
  var game = App.new(7)
  expect press(edit game, before).marked_rows() == letter
  after = press(edit game, ending)
  expect after.marked_rows() == "" and game.followed is none and game.day.open_jobs().size == 6
}

test "each day starts with no job followed" {
  var game = App.new(7)
  expect press(edit game, "{sofa_at_dusk}\t").marked_rows() == "A"
  morning = press(edit game, "wswsy")
  expect morning.clock() == "08:00" and morning.marked_rows() == ""
}

test "the way to the sofa is drawn and its first move marked, and both are kept up to date" {
  var game = App.new(7)
  expect press(edit game, "").marked_moves() == ""
  screen = press(edit game, "\t")
  expect screen.contains("+A{"←·".repeat(5)}/\\") and screen.marked_moves() == "←"
  expect press(edit game, "d").contains("+A{"←·".repeat(6)}=>")
  at_the_door = press(edit game, "aaaaaaa")
  expect not at_the_door.contains("←·") and at_the_door.marked_moves() == ""
}

test "while packing, the way is drawn to the address for the chosen side, and then it stays" {
  var game = App.new(7)
  top = press(edit game, "\t{sofa_picked_up}")
  expect top.contains("<=→·→·→·↑·") and top.time(:a) == "08:44?"
  left = press(edit game, "a")
  expect not left.contains("→·") and left.times() == List.filled(6, "no way")
  strapped = press(edit game, "w ")
  expect strapped.contains("<=→·→·→·↑·") and strapped.marked_rows() == "A"
  expect strapped.marked_moves() == "→"
}

test "g rides to the sofa's door, though the way on from there is unmapped" {
  var game = App.new(7)
  morning = game.day
  expect press(edit game, "g").message() == "You're following nothing. Tab follows a job."
  expect game.day == morning
  at_the_door = press(edit game, "\tg")
  expect at_the_door.clock() == "08:12" and at_the_door.message() == "Space picks up the sofa (A)."
  again = press(edit game, "g")
  expect again.clock() == "08:12" and again.message().starts_with("You're already there")
  expect again.hint() == "Space picks up the sofa (A)."
}

test "g rides on to the address only once that way is mapped" {
  var game = App.new(7)
  exploring = press(edit game, "g\tgg aw ddddwwd")
  expect exploring.clock() == "08:30" and exploring.time(:a) == "08:44?"
  before = game.day
  expect press(edit game, "g").message().contains("isn't mapped") and game.day == before
  expect press(edit game, "d").time(:a) == "08:44"
  expect press(edit game, "g").message() == "Space delivers the sofa (A)."
  delivered = press(edit game, " ")
  expect delivered.clock() == "08:44" and delivered.message() == "Delivered the sofa for $32."
  expect delivered.title(:a) == "A fridge" and delivered.time(:a) == "10:04?"
  expect delivered.marked_rows() == ""
}

test "of two ways to a door that are as quick, g takes the one that makes the trip quicker" {
  var game = App.new(79)
  expect press(edit game, "wwwwwwddddddss{"\t".repeat(6)}").time(:f) == "09:16"
  expect game.followed_way()?.moves.last() == :south
  expect press(edit game, "g").clock() == "08:48" and game.day.heading == :south
  delivered = press(edit game, "  g ")
  expect delivered.clock() == "09:16"
    and delivered.message().starts_with("Delivered the television")
}

test "g takes a lopsided load the long way around, with no warning" {
  var game = App.new(7)
  hung = press(edit game, hung_on_the_left)
  expect hung.clock() == "08:32"
  expect (hung.time(:c), hung.time(:d), hung.time(:e)) == ("09:46?", "09:28?", "09:44?")
  following = press(edit game, "\t".repeat(5))
  expect following.marked_rows() == "E" and following.marked_moves() is "←" | "↓"
  there = press(edit game, "g")
  expect there.clock() == "09:08" and there.message() == "Space picks up the cake (E)."
  expect game.day.spills == 0 and press(edit game, "\t\t").marked_rows() == ""
}

test "at a warning, g only turns it down" {
  var game = App.new(7)
  warned = press(edit game, "{hung_on_the_left}{"\t".repeat(5)}w")
  expect warned.message().contains("will tip the bike!")
  before = game.day
  after = press(edit game, "g")
  expect after.message() == "" and after.clock() == "08:32" and after.marked_rows() == "E"
  expect game.day == before
}

test "g stops when the day ends, and does nothing at the results" {
  var game = App.new(7)
  results = press(edit game, "{sofa_at_dusk}\tg")
  expect results.contains("Day 1  18:00") and results.contains("The day's fares came to $0.")
  expect results.contains("Still with you 1 ") and press(edit game, "g").lines == results.lines
}

test "g says so if there's no way" {
  var game = App.new(7)
  _ = press(edit game, "\tg a ")
  before = game.day
  expect press(edit game, "g").message().starts_with("There's no way") and game.day == before
}

test "g does nothing while packing, and leaves a notice up" {
  var game = App.new(7)
  crash = press(edit game, "\tg a ay")
  expect crash.message() == "Crash! Nothing broke." and press(edit game, "g").lines == crash.lines
}
