// Lists the open jobs, one to a row.
import extra/tui { Frame, Style }
import ./day { Day }
import ./job { Job, Tag }
import ./labels
import ./map_view
import ./outlook { Estimate, Forecast, Outlook }
import ./palette
import ./pile { Pile }
import ./schedule

// A deadline this many minutes away is highlighted.
const soon = 30

const kilograms_per_weight = 10

// The longest row runs one cell past the map, which still leaves a gap before the side column.
const width = map_view.width + 1

// Where each field of a row starts, and the widest text that it holds.
const letter_column = 0     // A
const mark_column = 1       // ▸
const name_column = 2       // fridge
const size_column = 9       // ↔6 ∩2 80kg
const fare_column = 20      // $32
const deadline_column = 24  // by 11:50
const time_column = 33      // 12:32?
const status_column = 40    // under BCDEF

const name_width = size_column - name_column - 1
const fare_width = deadline_column - fare_column - 1

// `load` is the pile that the rest of the screen shows.
pub fn draw(today: Day, load: Pile, followed: Job? = none) -> Frame {
  var frame = Frame.new((width, Tag.all.size))
  prospects = Outlook.new(today, load)
  for job in today.open_jobs() {
    row = Int(job.tag)
    cargo = job.cargo
    is_waiting = today.offers.has(job)
    (block, colored) = (palette.job_block(job.tag), palette.job_text(job.tag))
    frame.put(letter_column, row, job.tag.letter(), if is_waiting { colored } else { block })
    if followed == job {
      frame.put(mark_column, row, "▸{cargo.name.pad_end(name_width)}", block)
    } else {
      frame.put(name_column, row, cargo.name, colored)
    }

    kilograms = cargo.weight * kilograms_per_weight
    frame.put(size_column, row, "↔{cargo.width} ∩{cargo.height} {kilograms}kg", palette.plain)
    forecast = prospects.forecast(job)
    goes_unpaid = forecast is some(:at(estimate)) and not estimate.can_pay
    fare = if goes_unpaid { 0 } else { job.fare_at(today.clock) }
    frame.put(fare_column, row, "${fare}".pad_start(fare_width), palette.strong)
    (deadline, deadline_style) = deadline_for(job, today.clock)
    frame.put(deadline_column, row, deadline, deadline_style)
    if forecast is some(known) {
      (time, time_style) = time_for(job, known)
      frame.put(time_column, row, time, time_style)
    }

    (status, status_style) = if is_waiting {
      ("waiting", palette.faint)
    } else {
      status_in(load, job)
    }

    frame.put(status_column, row, status, status_style)
  }

  frame
}

fn deadline_for(job: Job, now: Int) -> (Text, Style) {
  if job.is_late_at(now) { return ("late!", palette.bad) }
  (
    "by {schedule.time_text(job.due)}",
    if job.due - now <= soon { palette.caution } else { palette.plain },
  )
}

fn time_for(job: Job, forecast: Forecast) -> (Text, Style) {
  :at(Estimate { minute, is_sure, .. }) = forecast else return ("no way", palette.bad)
  (
    "{schedule.time_text(minute)}{if is_sure { "" } else { "?" }}",
    if job.is_late_at(minute) { palette.alarm } else { palette.strong },
  )
}

fn status_in(load: Pile, job: Job) -> (Text, Style) {
  index = load.jobs().find(job) else return ("on ground", palette.caution)
  above = load.burying(index)
  if above.is_empty() { return ("aboard", palette.good) }
  ("under {labels.letters(above.map(item => item.job))}", palette.caution)
}
