import ./sketch { day_with, job_for }

test "the warning says what a spill would cost" {
  today = day_with([".."], [(:hens, :left), (:eggs, :top)])
  expect question_text(:tip(:east), today)
    == "Riding → will tip the bike! That costs 40 min, and breaks B. Do it anyway?"
}

test "the cost of digging is shown before it's paid" {
  var today = day_with([".."], [(:rice, :top), (:hens, :top), (:eggs, :top)])
  _ = today.ride(:east)
  expect doorstep_text(today) == "Space digs out the rice (A): 2 items to lift, 20 min."
}

test "every customer's request fits on the screen" {
  var today = day_with([".."], [])
  today.post(job_for(:a, each(Cargo.all)))
  today.pick_up()
  expect tui.display_width(packing_text(today)) <= 80
}

test "a customer says whether the cargo is fragile" {
  var today = day_with([".."], [])
  cargo = each(Cargo.all)
  today.post(job_for(:a, cargo))
  today.pick_up()
  expect packing_text(today).contains(", fragile:") == cargo.is_fragile
}
