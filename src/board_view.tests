import ./sketch { day_with, job_for }

test "the board says what each job pays, when it's due and what buries it" {
  var today = day_with([".."], [(:rice, :top), (:palm, :top), (:eggs, :top)])
  today.post(job_for(:d, :sofa, from: 1))
  today.post(Job { ..job_for(:e, :goat), due: 0 })
  today.pick_up()
  lines = draw(today, today.load).text().lines().map(line => copy line.trim_end())
  expect lines[..5] == [
    "A  rice        ↔2 ∩1 40kg $10 by 12:00 under BC",
    "B  potted palm ↔1 ∩3 20kg $10 by 12:00 under C",
    "C  eggs        ↔2 ∩1 10kg $10 by 12:00 aboard",
    "D  sofa        ↔6 ∩2 80kg $10 by 12:00 waiting",
    "E  goat        ↔3 ∩2 30kg  $5 late!    on ground",
  ]
}

test "a job isn't shown as late on the minute that it's due" {
  job = job_for(:a, :eggs)
  expect deadline_for(job, job.due).0 == "by 12:00" and deadline_for(job, job.due + 1).0 == "late!"
}
