// What the board promises, and whether the player then gets it.
import ./app { App }
import ./helpers/screen { press }

test "of two ways to a door that are as quick, g takes the one that makes the trip quicker" {
  var game = App.new(79)
  expect press(edit game, "wwwwwwddddddss{"\t".repeat(6)}").time(:f) == "09:16"
  expect game.followed_way()?.moves.last() == :south
  expect press(edit game, "g").clock() == "08:48" and game.day.heading == :south
  delivered = press(edit game, "  g ")
  expect delivered.clock() == "09:16"
    and delivered.message().starts_with("Delivered the television")
}
