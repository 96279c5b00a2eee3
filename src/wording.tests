import ./helpers/sketch { day_with, job_for }

test "the warning says what a spill would cost" {
  today = day_with([".."], [(:hens, :left), (:eggs, :top)])
  expect question_text(:tip(:east), today)
    == "Riding → will tip the bike! That costs 40 min, and breaks B. Do it anyway?"
}

test "the cost of digging is shown before it's paid" {
  var today = day_with([".."], [(:rice, :top), (:hens, :top), (:eggs, :top)])
  _ = today.ride(:east)
  expect doorstep_text(today) == "Space digs out the rice (A): 2 items to lift, 20 min."
}

test "every customer's request fits on the screen" {
  var today = day_with([".."], [])
  today.post(job_for(:a, each(Cargo.all)))
  today.pick_up()
  expect tui.display_width(packing_text(today)) <= 80
}

test "a customer says whether the cargo is fragile" {
  var today = day_with([".."], [])
  cargo = each(Cargo.all)
  today.post(job_for(:a, cargo))
  today.pick_up()
  expect packing_text(today).contains(", fragile:") == cargo.is_fragile
}

fn beside_withdrawal(notice: Notice, missed: Job) -> (Text, Style) {
  news_text(notice, missed, Pile.new()) else panic("there's news")
}

test "a withdrawal fits on the line with the longest delivery, and with the worst spill" {
  missed = job_for(:f, each(Cargo.all))
  job = job_for(:a, each(Cargo.all))
  delivery = Delivery { job, time: job.due + each(0, 1), paid: 40 }
  fragile = Cargo.all.filter(cargo => cargo.is_fragile).map(cargo => job_for(:a, cargo))
  for notice in [Notice.delivered(delivery, 5), :spilled(fragile)] {
    expect tui.display_width(beside_withdrawal(notice, missed).0) <= 80
  }
}

test "beside a withdrawal, the message still says that a delivery was late, or that nothing broke" {
  (job, missed) = (job_for(:a, :telly), job_for(:b, :palm))
  late = Delivery { job, time: job.due + 1, paid: 5 }
  expect beside_withdrawal(:delivered(late, 1), missed).0
    == "Delivered telly late, $5, dug 10 min. Someone else has taken the potted palm."
  expect beside_withdrawal(:spilled([]), missed).0
    == "Crash! Nothing broke. Someone else has taken the potted palm."
}

test "a withdrawal is yellow, alone or beside a delivery, and a spill beside it stays red" {
  (job, missed) = (job_for(:a, :telly), job_for(:b, :palm))
  delivery = Delivery { job, time: job.due, paid: 10 }
  expect news_text(:delivered(delivery, 1), none, Pile.new())?.1 == palette.good
  expect news_text(none, missed, Pile.new())?.1 == palette.caution
  expect beside_withdrawal(:delivered(delivery, 1), missed).1 == palette.caution
  expect beside_withdrawal(:spilled([]), missed).1 == palette.bad
}
