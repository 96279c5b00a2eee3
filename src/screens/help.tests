// The page that explains the game.
import ../app { App }
import ../grid { Spot }
import ../helpers/screen { press }

test "? shows the help, and the key that closes it doesn't move the bike" {
  var game = App.new(1)
  expect press(edit game, "?").contains("at 10 minutes an item")
  expect press(edit game, "d").contains("sofa") and game.day.spot == Spot { x: 13, y: 7 }
}

test "the line of keys and the help explain times, $0, Tab and g, with nothing cut off" {
  var game = App.new(7)
  expect press(edit game, "").hint()
    == "arrows ride  Space pick up/deliver  Tab follow  g go  r repack  ? help  q quit"
  help = press(edit game, "?")
  expect help.contains("if you went now, highlighted if late. A ?\n")
  expect help.contains("means the way isn't all mapped, or it's a pickup and you have cargo.\n")
  expect help.contains("fragile. A row\n")
    and help.contains("says $0 if you'd miss the pickup, or not be at the address by 17:59.\n")
  expect help.contains("that you follow  ")
    and help.contains("Tab     follow a job, or while packing,\n")
  expect help.contains("g       go to its door, by a mapped way\n")
}

test "the help explains bridges, with nothing cut off" {
  var game = App.new(7)
  help = press(edit game, "?")
  expect help.contains("Riding onto a bridge (##) takes 8 more minutes, whatever your load.\n")
  expect help.hint() == " Press Space to ride."
}

// Another line of text would push the lists' last row onto the last line.
test "the help's text and lists leave its last line to itself" {
  var game = App.new(7)
  help = press(edit game, "?")
  expect help.contains("+A pick up job A here")
    and help.contains("arrows  ride, or choose a side\n")
  expect help.contains("?, q    show this page, quit\n Press Space to ride.")
}
