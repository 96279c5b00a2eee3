// What the board promises, and whether the player then gets it.
import extra/tui { Frame }
import ./app { App }
import ./following { clock, message, press, red_times, times }

// What the board says that each job pays, from A to F.
fn fares(screen: Frame) -> List<Text> {
  screen.text().lines()[16..22].map(line => {
    copy line.char_list()[20..23].map(each => "{each}").join("").trim()
  })
}

test "a waiting job's time counts turning back at its door" {
  var game = App.new(603)
  start = press(edit game, "aaaaaaaass  wwddddddddddssddssdd {"\t".repeat(6)}")
  expect clock(start) == "09:20" and fares(start)[5] == "$15"
  expect times(start)[5] == "11:04" and red_times(start).has('F')
  there = press(edit game, "g")
  expect clock(there) == "10:16" and times(there)[5] == "11:04"
  delivered = press(edit game, "  g ")
  expect clock(delivered) == "11:04" and message(delivered) == "Delivered the goat late for $7."
}

test "of two ways to a door that are as quick, g takes the one that makes the trip quicker" {
  var game = App.new(79)
  expect times(press(edit game, "wwwwwwddddddss{"\t".repeat(6)}"))[5] == "09:16"
  expect game.followed_way()?.moves.last() == :south
  expect clock(press(edit game, "g")) == "08:48" and game.day.heading == :south
  delivered = press(edit game, "  g ")
  expect clock(delivered) == "09:16" and message(delivered).starts_with("Delivered the television")
}

test "with cargo aboard, a waiting job's time has a ?, and g still rides to its door" {
  var game = App.new(395)
  expect times(press(edit game, "ssssssaaaa  \t"))[0] == "09:24?"
  there = press(edit game, "g")
  expect clock(there) == "08:44" and message(there) == "Space picks up the sofa (A)."
}

test "so it has while I'm choosing a side for the first item" {
  var game = App.new(395)
  expect times(press(edit game, "ssssssaaaa "))[0] == "09:24?"
  expect times(press(edit game, "x"))[0] == "09:24"
}
