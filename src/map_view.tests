import ./sketch { day_with, job_for }

fn top_row(today: Day) -> Text { copy draw(today, today.load).text().lines()[0] }

test "addresses show even where the streets are unmapped" {
  var today = day_with([".."], [])
  today.post(job_for(:a, :eggs, from: 4, to: 6))
  expect top_row(today).starts_with("/\\  ██░░+A░░⌂a░░")
}

test "a sign stands out when the load wouldn't fit" {
  today = day_with(["...45c"], [(:eggs, :left), (:goat, :top)])
  stands_out = draw(today, today.load).runs()[0].filter(run => run.style == palette.alarm)
  expect stands_out.map(run => run.text) == ["↔4", "∩3"]
}

test "a move that would tip the bike is flagged on the square that it leads to" {
  expect top_row(day_with([".."], [(:hens, :left)])).starts_with("/\\!!")
  expect top_row(day_with([".."], [(:hens, :right)])).starts_with("/\\⌂A")
}

test "all that hasn't been seen is hidden" {
  lines = draw(day_with([".."], []), Pile.new()).text().lines()
  expect lines[2..].all(line => line == "░░".repeat(city.columns)) and lines.size == city.rows
}
