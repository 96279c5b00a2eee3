// Strapping cargo on, burying it and spilling it.
import ../app { App }
import ../helpers/city_seven { hung_on_the_left, sofa_picked_up, third_picked_up }
import ../helpers/screen { press }
import ../job { Tag }

test "the top would bury both the cake and the eggs, and the left and the right nothing" {
  var game = App.new(7)
  packing = press(edit game, third_picked_up)
  expect packing.side(:top).starts_with("↑ top") and packing.drawback(:top) == "buries CE"
  expect packing.side(:left).starts_with("← left") and packing.drawback(:left) == ""
  expect packing.side(:right).starts_with("→ right") and packing.drawback(:right) == ""
  expect [Tag.a, :c, :e].map(tag => packing.status(tag)) == ["waiting", "under D", "under CD"]
}

test "a sofa at the side is flagged before it's strapped, before it's ridden and before it tips" {
  var game = App.new(7)
  expect press(edit game, "{sofa_picked_up}a").contains("topples")
  expect press(edit game, " ").contains("← WILL TIP THE BIKE")
  expect press(edit game, "a").contains("Riding ← will tip the bike! That costs 30 min.")
  expect game.day.spills == 0
  expect press(edit game, "y").contains("Crash! Nothing broke.")
  expect press(edit game, "w ").contains("Steady")
}

test "a spill of the eggs and the mirror names both, before and after" {
  var game = App.new(7)
  expect press(edit game, "{hung_on_the_left}w").message()
    == "Riding ↑ will tip the bike! That costs 40 min, and breaks CD. Do it anyway?"
  crash = press(edit game, "y")
  expect crash.contains("Day 1  09:12")
  expect crash.message() == "Crash! That's the end of the mirror, eggs."
}
