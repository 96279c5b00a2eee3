// One working day. This module knows nothing about the screen.
import ./chart { Chart }
import ./city { City }
import ./grid { Direction, Spot }

pub type Day {
  pub readonly city: City,
  pub readonly chart: Chart,
  pub readonly spot: Spot,
  pub readonly heading: Direction,
}

pub fn Day.new(take town: City, spot: Spot) -> Day {
  var chart = Chart.new()
  chart.look_around(town, spot)
  Day { city: town, chart, spot, heading: :north }
}

// Rides one square, if there's a road there.
pub fn Day.ride(edit self, direction: Direction) {
  if not @city.at(@spot.next(direction)).is_road() { return }
  @spot = @spot.next(direction)
  @heading = direction
  @chart.look_around(@city, @spot)
}
