// The state of the whole game, and what each command does to it.
import random
import ./chart { Chart }
import ./day { Day }
import ./grid { Direction }
import ./streets

pub type Command = arrow(Direction) | quit

pub type App { pub readonly seed: u32, pub readonly day: Day, pub readonly has_quit: Bool = false }

pub fn App.new(seed: u32) -> App {
  var rng = random.new(seed)
  App { seed, day: Day.new(streets.lay_out(edit rng), Chart.new(), streets.depot) }
}

pub fn App.handle(edit self, command: Command) {
  match command {
    :arrow(direction) => _ = @day.ride(direction)
    :quit => @has_quit = true
  }
}
