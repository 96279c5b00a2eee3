import ./helpers/sketch { day_with, job_for }

test "a waiting job's time is for my load to its door, and then for its cargo alone" {
  // The hens can't turn right at the start, and the carpet has to turn back to avoid the alley.
  var today = day_with(["..3.", "...."], [(:hens, :left)])
  job = job_for(:b, :carpet, from: 1, to: 3)
  today.post(job)
  prospects = Outlook.new(today, today.load)
  expect prospects.way_for(job)?.moves == [:south, :east, :north]
  expect prospects.forecast(job)
    == :at(Estimate { minute: schedule.opening + 10 + 4 + 8, is_sure: false, can_pay: true })
}

test "a waiting job has a way to its door even if there's none on from there" {
  var today = day_with(["..3."], [])
  job = job_for(:a, :carpet, from: 1, to: 3)
  today.post(job)
  prospects = Outlook.new(today, today.load)
  expect prospects.way_for(job)?.moves == [:east] and prospects.forecast(job) == :no_way
}

test "while packing, other cargo on the ground has no time and no way" {
  var today = day_with(["..."], [(:rice, :top), (:eggs, :top)])
  (rice, eggs) = (today.load.items[0].job, today.load.items[1].job)
  for _ in 0..2 { today.lift_newest() }
  prospects = Outlook.new(today, today.load_with(:top))
  expect prospects.forecast(rice)
    == :at(Estimate { minute: today.clock + 2, is_sure: true, can_pay: true })
  expect prospects.forecast(eggs) is none and prospects.way_for(eggs) is none
}

test "no job has a time or a way while the chosen side would be refused" {
  var today = day_with(["3.."], [(:rice, :top), (:eggs, :top)])
  today.post(job_for(:c, :hens, from: 1, to: 2))
  today.lift_newest()
  job = each(today.open_jobs())
  expect Outlook.new(today, today.load_with(:top)).forecast(job) is some(:at(_))
  refused = Outlook.new(today, today.load_with(:left))
  expect refused.forecast(job) is none and refused.way_for(job) is none
}
