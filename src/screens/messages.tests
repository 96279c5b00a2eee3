// The two lines at the bottom, and how long a message stays there.
import ../app { App }
import ../helpers/city_seven { sofa_aboard, three_high }
import ../helpers/screen { press }

test "Space and r say so when there's nothing to do, until the next key that the game uses" {
  var game = App.new(7)
  expect press(edit game, " ").message()
    == "Nobody here needs you. Pick up at a +, and deliver at a ⌂."
  lifted = press(edit game, "r")
  expect lifted.message() == "There's nothing on the bike." and lifted.clock() == "08:00"
  expect press(edit game, "z").message() == "There's nothing on the bike."
  expect press(edit game, "w").message() == ""
}

test "from 17:00, an empty message line says when work stops" {
  var game = App.new(7)
  before = press(edit game, "{sofa_aboard}{"r ".repeat(52)}d")
  expect before.clock() == "16:58" and before.message() == ""
  after = press(edit game, "d")
  expect after.clock() == "17:00" and after.message() == "Work stops at 18:00."
}

test "a delivery says what the digging took, and then what to strap back on" {
  var game = App.new(7)
  delivered = press(edit game, "{three_high}aa ")
  expect delivered.clock() == "09:20"
  expect delivered.message() == "Delivered the cake for $11. Digging took 20 min. Now reload."
  expect press(edit game, "w").message() == "Strap the eggs (C) back on."
}

test "a load that's too tall is told the headroom, and the line below still says what Space does" {
  var game = App.new(395)
  refused = press(edit game, "ssssssaaaa  \tgw")
  expect refused.clock() == "08:44"
  expect refused.message() == "That won't fit: the load is 4 high, and the headroom is 3."
  expect refused.hint() == "Space picks up the sofa (A)."
}
