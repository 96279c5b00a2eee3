// Lists the open jobs, one to a row.
import extra/tui { Frame, Style }
import ./day { Day }
import ./job { Job, Tag }
import ./labels
import ./map_view
import ./outlook { Estimate, Forecast, Outlook }
import ./palette
import ./pile { Pile }
import ./schedule

// A deadline this many minutes away is highlighted.
const soon = 30

const kilograms_per_weight = 10

// The longest row runs one cell past the map, which still leaves a gap before the side column.
const width = map_view.width + 1

// `load` is the pile that the rest of the screen shows.
pub fn draw(today: Day, load: Pile, followed: Job? = none) -> Frame {
  var frame = Frame.new((width, Tag.all.size))
  prospects = Outlook.new(today, load)
  for job in today.open_jobs() {
    row = Int(job.tag)
    cargo = job.cargo
    is_waiting = today.offers.has(job)
    kilograms = cargo.weight * kilograms_per_weight
    frame.put(
      0,
      row,
      job.tag.letter(),
      if is_waiting { palette.job_text(job.tag) } else { palette.job_block(job.tag) },
    )
    if followed == job {
      frame.put(1, row, "▸{cargo.name.pad_end(6)}", palette.job_block(job.tag))
    } else {
      frame.put(2, row, cargo.name, palette.job_text(job.tag))
    }

    frame.put(9, row, "↔{cargo.width} ∩{cargo.height} {kilograms}kg", palette.plain)
    forecast = prospects.forecast(job)
    goes_unpaid = forecast is some(:at(estimate)) and not estimate.can_pay
    fare = if goes_unpaid { 0 } else { job.fare_at(today.clock) }
    frame.put(20, row, "${fare}".pad_start(3), palette.strong)
    (deadline, deadline_style) = deadline_for(job, today.clock)
    frame.put(24, row, deadline, deadline_style)
    if forecast is some(known) {
      (time, time_style) = time_for(job, known)
      frame.put(33, row, time, time_style)
    }

    (status, status_style) = if is_waiting {
      ("waiting", palette.faint)
    } else {
      status_in(load, job)
    }

    frame.put(40, row, status, status_style)
  }

  frame
}

fn deadline_for(job: Job, now: Int) -> (Text, Style) {
  if job.is_late_at(now) { return ("late!", palette.bad) }
  (
    "by {schedule.time_text(job.due)}",
    if job.due - now <= soon { palette.caution } else { palette.plain },
  )
}

fn time_for(job: Job, forecast: Forecast) -> (Text, Style) {
  :at(Estimate { minute, is_sure, .. }) = forecast else return ("no way", palette.bad)
  (
    "{schedule.time_text(minute)}{if is_sure { "" } else { "?" }}",
    if job.is_late_at(minute) { palette.alarm } else { palette.strong },
  )
}

fn status_in(load: Pile, job: Job) -> (Text, Style) {
  index = load.jobs().find(job) else return ("on ground", palette.caution)
  above = load.burying(index)
  if above.is_empty() { return ("aboard", palette.good) }
  ("under {labels.letters(above.map(item => item.job))}", palette.caution)
}
