// The map and the list of moves: fog, bridges, and passages that a load doesn't fit.
import ../app { App }
import ../grid { Spot }
import ../helpers/city_seven { hung_on_the_left, second_picked_up, sofa_aboard }
import ../helpers/screen { press }

test "riding maps more of the city" {
  var game = App.new(1)
  fog_at_first = press(edit game, "").count("░")
  expect 0 < press(edit game, "dddd").count("░") < fog_at_first
}

test "a sofa is turned away from an alley, and can be lifted off and given up" {
  var game = App.new(7)
  expect press(edit game, "{sofa_aboard}dddds").contains("6 wide, and the gap is 3.")
  expect press(edit game, "r\tx").contains("Leave the sofa (A) here, and lose the fare?")
  _ = press(edit game, "ys")
  expect game.day.spot == Spot { x: 11, y: 8 }
}

fn east_of_bike(game: App, squares: Int) -> Spot {
  Spot { ..game.day.spot, x: game.day.spot.x + squares }
}

test "a mapped bridge is drawn" {
  var game = App.new(7)
  expect press(edit game, "").square(east_of_bike(game, 5)) == "##"
}

test "riding onto a bridge takes what the list of moves says, and riding off the usual time" {
  var game = App.new(7)
  bank = press(edit game, "dddd")
  expect bank.clock() == "08:08" and bank.move(:east) == "→ bridge (+8 min)"
  bridge = press(edit game, "d")
  expect bridge.clock() == "08:18" and bridge.square(east_of_bike(game, 0)) == "=>"
  expect bridge.moves() == ["↑ no road", "→ straight on", "↓ no road", "← turn back (+4 min)"]
  refused = press(edit game, "w")
  expect refused.clock() == "08:18" and refused.message() == "There's no road that way."
  far_bank = press(edit game, "d")
  expect far_bank.clock() == "08:20" and far_bank.move(:west) == "← bridge (+12 min)"
  expect press(edit game, "a").clock() == "08:34" and press(edit game, "a").clock() == "08:36"
}

test "a way over a bridge underlines it, and g delivers at the time that was shown" {
  var game = App.new(7)
  expect press(edit game, hung_on_the_left).time(:d) == "09:28?"
  there = press(edit game, "{"\t".repeat(5)}g")
  expect there.message() == "Space picks up the cake (E)."
  expect there.clock() == "09:08" and there.time(:d) == "09:28"
  screen = press(edit game, "\t".repeat(6))
  expect screen.marked_rows() == "D" and screen.square(east_of_bike(game, 3)) == "##"
  bridge = screen.square_run(east_of_bike(game, 3))
  expect bridge.text == "##" and bridge.style.underline
  delivered = press(edit game, "g ")
  expect delivered.clock() == "09:28" and delivered.message() == "Delivered the mirror for $14."
}

test "a spill toward a bridge costs what any other does, and turning it down nothing" {
  var game = App.new(7)
  screen = press(edit game, "{second_picked_up}a ww")
  start = game.day
  expect screen.clock() == "08:28" and start.city.at(start.spot.next(:east)) is :bridge(_)
  expect screen.square(east_of_bike(game, 1)) == "!!"
    and screen.move(:east) == "→ WILL TIP THE BIKE"
  expect press(edit game, "dn").clock() == "08:28"
  expect press(edit game, "d").message().contains("That costs 40 min, and breaks E.")
  expect press(edit game, "y").clock() == "09:08" and game.day.spot == start.spot
}
