import ./helpers/sketch { day_with, job_for }
import ./outlook { Outlook }

fn top_row(today: Day) -> Text { copy draw(today, today.load).text().lines()[0] }

test "addresses show even where the streets are unmapped" {
  var today = day_with([".."], [])
  today.post(job_for(:a, :eggs, from: 4, to: 6))
  expect top_row(today).starts_with("/\\  ██░░+A░░⌂a░░")
}

test "a sign stands out when the load wouldn't fit" {
  today = day_with(["...45c"], [(:eggs, :left), (:goat, :top)])
  stands_out = draw(today, today.load).runs()[0].filter(run => run.style == palette.alarm)
  expect stands_out.map(run => run.text) == ["↔4", "∩3"]
}

test "a move that would tip the bike is flagged on the square that it leads to" {
  expect top_row(day_with([".."], [(:hens, :left)])).starts_with("/\\!!")
  expect top_row(day_with([".."], [(:hens, :right)])).starts_with("/\\⌂A")
}

test "all that hasn't been seen is hidden" {
  lines = draw(day_with([".."], []), Pile.new()).text().lines()
  expect lines[2..].all(line => line == "░░".repeat(city.columns)) and lines.size == city.rows
}

// The map, with the way to a job whose door is there.
fn with_way_to(take today: Day, x: Int, y: Int) -> Frame {
  job = Job { ..job_for(:f, :eggs), from: Spot { x, y }, to: Spot { x: 20, y: 9 } }
  today.post(job)
  draw(today, today.load, Outlook.new(today, today.load).way_for(job))
}

fn underlined(frame: Frame) -> Text {
  frame.runs().flat_map(row => row.filter(run => run.style.underline).map(run => run.text)).join("")
}

test "a way has arrows on open road, and underlines signs, doors and fog without hiding them" {
  var today = day_with([".", ".:3c......"], [])
  today.post(Job { ..job_for(:a, :eggs), from: Spot { x: 4, y: 1 } })
  _ = today.ride(:south)
  frame = with_way_to(today, 8, 1)
  expect frame.text().lines()[1].starts_with("\\/→·↔3∩3+A→ ░░░░+F░░")
  expect underlined(frame) == "↔3∩3+A░░░░+F"
}

test "a way that doubles back shows the earlier move, and leaves a warning showing" {
  var today = day_with([".", "...", "#.", "#."], [(:hens, :left)])
  _ = today.ride(:south)
  lines = with_way_to(today, 1, 3).text().lines()
  expect lines[1].starts_with("\\/→ ← ██") and lines[2].starts_with("██↓ ██")
  _ = today.ride(:east)
  expect with_way_to(today, 1, 3).text().lines()[2].starts_with("██!!██")
}

test "a bridge shows once it's mapped, unless the bike or a warning covers it" {
  expect top_row(day_with([".=.%..=."], [])).starts_with("/\\##  ##    ░░")
  expect top_row(day_with(["=."], [])).starts_with("/\\  ")
  expect top_row(day_with([".="], [(:hens, :left)])).starts_with("/\\!!")
}

test "a way underlines a bridge" {
  frame = with_way_to(day_with([".=.%."], []), 4, 0)
  expect frame.text().starts_with("/\\##→ ##+F") and underlined(frame) == "####+F"
}
