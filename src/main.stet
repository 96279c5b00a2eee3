// Room for One Sofa: takes over the terminal, and runs the game until the player quits.
import cli
import io
import screen_io { ScreenIo }
import terminal
import extra/term_ui as ui
import ./app { App }
import ./day { Day }
import ./view

// Nothing goes around the claims on these two methods.
claim never uses Day.post except [App.fill_board]
claim never uses Day.ride except [App.handle]
claim never uses Day.deliver except [App.handle]
claim never uses Day.leave_loose except [App.handle]
claim never uses Day.tip_over except [App.handle]

// Ride a motorbike through unmapped lanes, under a growing pile of cargo.
data Options {
  city: u32?,  // play the city with this number, and not a random one
}

Options is cli.Cli { city as "--city NUMBER" }

// A random city's number is short enough to remember.
const random_cities = 100_000

// How long the program has to finish after a signal such as SIGTERM.
const time_to_stop = 5s

// Takes over the terminal, runs the view until it ends, and then puts the terminal back.
fn run_on_screen(edit app: App) -> ui.Ending {
  (ending, received) = terminal.full_screen(time_to_stop, screen => with ScreenIo = screen.io() {
    ui.run(
      edit app,
      ui.Options { uses_mouse: false },
      (edit draft, edit provider) => with ui.View = edit provider { view.show(edit draft) },
    )
  })

  // If a signal stopped the program, it exits by that signal once main has returned.
  if received is some(signal) { Signals.exit_with_signal(signal) }
  ending
}

fn main() -> u8 {
  options = cli.read<Options>("sofa") catch e { return cli.report(e) }
  var app = App.new(options.city else u32(Random.below(random_cities)))
  app.handle(:help)
  ending = run_on_screen(edit app) catch e {
    return io.report(1, "sofa: can't use the terminal: {e}")
  }

  for index, earnings in app.past_earnings + [app.day.earnings()] {
    Console.print("City {app.seed}, day {index + 1}: ${earnings}")
  }

  match ending {
    :quit => 0
    :interrupted => 130  // as a shell reports Ctrl-C
  }
}
