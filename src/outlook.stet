// What the rider can work out from the map: the way to each job, and when it would be delivered.
import ./chart { Chart }
import ./city { City }
import ./day { Day }
import ./grid { Direction }
import ./handling
import ./job { Job }
import ./pile { Pile }
import ./schedule
import ./ways { Pose, Way }

// When a job would be delivered if the rider went for it now.
pub type Forecast = at(minute: Int, is_mapped: Bool) | no_way

// **No peeking.** This has the best city that the chart allows, and not the real one.
pub type Outlook {
  hoped: City,
  chart: Chart,
  load: Pile,
  bike: Pose,
  clock: Int,
  offers: List<Job>,
}

// `load` is what's on the bike, or is about to be.
pub fn Outlook.new(today: Day, load: Pile) -> Outlook {
  Outlook {
    hoped: today.chart.best_case(today.city),
    chart: today.chart,
    load,
    bike: Pose { spot: today.spot, heading: today.heading },
    clock: today.clock,
    offers: today.offers,
  }
}

// Cargo on the ground can't be ridden to, and nor can any job with a load that would be refused.
fn Outlook.covers(self, job: Job) -> Bool {
  handling.obstacle(@load, @hoped.at(@bike.spot)) is none
    and (@offers.has(job) or @load.jobs().has(job))
}

// The way to the job's next door: its own while it waits, and then its address.
pub fn Outlook.way_for(self, job: Job) -> Way? {
  if not @covers(job) { return none }
  door = if @load.jobs().has(job) { job.to } else { job.from }
  ways.quickest(@hoped, @chart, @load, @bike.spot, [@bike.heading], door)
}

pub fn Outlook.forecast(self, job: Job) -> Forecast? {
  if not @covers(job) { return none }
  way = @way_for(job) else return :no_way
  arrival = @clock + way.minutes
  if @load.jobs().find(job) is some(index) {
    return :at(arrival + schedule.per_item_lifted * @load.burying(index).size, way.is_mapped)
  }

  var alone = Pile.new()
  alone.strap(job, :top)
  onward = ways.quickest(@hoped, @chart, alone, job.from, Direction.all, job.to) else return :no_way
  :at(arrival + onward.minutes, way.is_mapped and onward.is_mapped)
}
