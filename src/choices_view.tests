import ./helpers/sketch { day_with, job_for }

fn rows_of(frame: Frame) -> List<Text> { frame.text().lines()[1..].map(line => copy line.trim()) }

test "each way to ride says what would happen" {
  expect rows_of(draw_moves(day_with(["..", "3"], [(:hens, :left)])))[..5] == [
    "Corners are tight here",
    "↑ no road",
    "→ WILL TIP THE BIKE",
    "↓ too wide for ↔3",
    "← no road",
  ]
}

test "each place to strap an item says what it would do to the load" {
  var today = day_with([".."], [(:hens, :top), (:cake, :top), (:gas, :right)])
  today.post(job_for(:d, :fridge))
  today.pick_up()
  expect rows_of(draw_sides(today, :top))[..6] == [
    "← left  ↔5 ∩6  19 left",
    "lopsided",
    "↑ top   ↔3 ∩10  9 right",
    "too tall for ∩9",
    "→ right ↔5 ∩6  51 right",
    "topples, buries C",
  ]
}

test "an avenue is shown to have room for the turn that would tip the bike in a lane" {
  rows = rows_of(draw_moves(day_with([":."], [(:hens, :left)])))
  expect rows[0] == "Room to turn wide" and rows[2] == "→ turn right"
}

test "a bridge has room to turn only where the avenue crosses" {
  (line, place) = each(("%.", "Room to turn wide"), ("=.", "Corners are tight here"))
  expect rows_of(draw_moves(day_with([line], [])))[0] == place
}

test "a clear move onto a bridge gives its cost in place of the turn, with room for the mark" {
  var today = day_with([each(".=.", ".%.")], [])
  expect rows_of(draw_moves(today))[2] == "→ bridge (+8 min)"
  for _ in 0..2 { _ = today.ride(:east) }
  expect rows_of(draw_moves(today, :west))[4] == "← bridge (+12 min) ◂ next"
}
