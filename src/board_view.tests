import ./helpers/sketch { day_with, job_for }
import ./job { Cargo }

test "the board says what each job pays, when it's due, when it'd arrive and what buries it" {
  var today = day_with([".."], [(:rice, :top), (:palm, :top), (:eggs, :top)])
  today.post(job_for(:d, :sofa, from: 1))
  today.post(Job { ..job_for(:e, :goat), due: 0 })
  today.pick_up()
  lines = draw(today, today.load).text().lines().map(line => copy line.trim_end())
  expect lines[..5] == [
    "A rice   ↔2 ∩1 40kg $10 by 12:00 08:22  under BC",
    "B palm   ↔1 ∩3 20kg $10 by 12:00 no way under C",
    "C eggs   ↔2 ∩1 10kg $10 by 12:00 no way aboard",
    "D sofa   ↔6 ∩2 80kg $10 by 12:00 08:02? waiting",
    "E goat   ↔3 ∩2 30kg  $5 late!           on ground",
  ]
}

test "a job isn't shown as late on the minute that it's due" {
  job = job_for(:a, :eggs)
  expect deadline_for(job, job.due).0 == "by 12:00" and deadline_for(job, job.due + 1).0 == "late!"
}

test "a time is red and reversed only once it's after the deadline" {
  job = job_for(:a, :eggs)
  expect time_for(job, :at(Estimate { minute: job.due, is_sure: true, can_pay: true }))
    == ("12:00", palette.strong)
  expect time_for(job, :at(Estimate { minute: job.due + 1, is_sure: false, can_pay: true }))
    == ("12:01?", palette.alarm)
}

test "every cargo's name fits its column" {
  cargo = each(Cargo.all)
  today = day_with([".."], [(cargo, :top)])
  expect draw(today, today.load).text().starts_with("A {cargo.name.pad_end(6)} ↔")
}
