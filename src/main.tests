// These tests run the real main on a fake terminal. Time is simulated, so waiting takes no time.
// The program opens on the help, which is why the keys begin with a Space.
import sockets { FakeSignals }
import system { FakeEnv, FakeLog, FakeStdin, FakeStdout }
import unix { FakeTerminal }
import extra/tui
import ./helpers/city_seven {
  idle_day, idle_morning, sofa_aboard, sofa_delivered, sofa_delivered_late, sofa_on_the_ground,
  sofa_route,
}
import ./helpers/screen { Screen }

with Env = FakeEnv.new(),
  Log = FakeLog.new(),
  Signals = FakeSignals.new(),
  Stdin = FakeStdin { input: [], stays_open: true },
  Stdout, Console = FakeStdout.new(),
  Terminal = FakeTerminal.new()

test "q and y quit, and the terminal is put back" {
  // If the q were lost, the program would rightly keep running.
  run_as_written()
  Stdin.after(1s, " d")
  Stdin.after(2s, "qy")
  expect main() == 0 and Terminal.mode is :normal
  expect Stdout.out.contains("=>") and Stdout.out.contains(", day 1: $0")
}

test "Ctrl-C isn't a success" {
  run_as_written()
  Stdin.after(1s, "\x03")
  expect main() == 130
}

test "the terminal is put back after SIGTERM" {
  run_as_written()  // If the signal were lost, the program would rightly keep running.
  Signals.after(1s, :term)
  _ = main()
  expect Terminal.mode is :normal and Signals.exit_signal == :term
}

test "it says so if there's no terminal" {
  Terminal.attached = false
  expect main() == 1 and Log.lines.any(line => line.contains("can't use the terminal"))
}

test "--city chooses the city" {
  run_as_written()
  Env.arguments = ["--city", "7"]
  Stdin.after(1s, "qy")
  expect main() == 0 and Stdout.out.contains("City 7, day 1: $0")
}

test "a city that isn't a number, or is too large, is refused before the game starts" {
  Env.arguments = ["--city", each("abc", "4294967296")]
  expect main() == 2 and Log.lines.any(line => line.contains("--city"))
  expect Stdout.out.is_empty()
}

test "what each day paid is printed on the way out" {
  run_as_written()
  Env.arguments = ["--city", "7"]

  // The sofa's fare is $32. It's late on the first day, and nothing is delivered on the second.
  Stdin.after(1s, " {sofa_delivered_late}")
  Stdin.after(2s, "{"ad".repeat(30)}yqy")
  expect main() == 0 and Stdout.out.ends_with("City 7, day 1: $16\nCity 7, day 2: $0\n")
}

test "what an unfinished day has paid is printed on the way out" {
  run_as_written()
  Env.arguments = ["--city", "7"]
  Stdin.after(1s, " {sofa_delivered}qy")
  expect main() == 0 and Stdout.out.ends_with("City 7, day 1: $32\n")
}

// This goes on from `sofa_on_the_ground`.
const reload_and_deliver = " {sofa_route[1..]} "

// A terminal sends Alt and a key as Esc and that key.
test "Alt-y doesn't give up the cargo that's being strapped on" {
  run_as_written()
  Env.arguments = ["--city", "7"]
  Stdin.after(1s, " {sofa_on_the_ground}")
  Stdin.after(2s, "\x1by")
  Stdin.after(3s, "{reload_and_deliver}qy")
  expect main() == 0 and Stdout.out.ends_with("City 7, day 1: $32\n")
}

test "Alt and a key does nothing, on the road, while packing or at the results" {
  set_time_limit(120s)
  run_as_written()
  (before, after, printed) = each(
    (" {sofa_aboard}d", "{sofa_route[1..]} ", "day 1: $32\n"),
    (" {sofa_on_the_ground}", reload_and_deliver, "day 1: $32\n"),
    (" {"ad".repeat(55)}", "y", "day 2: $0\n"),
  )
  Env.arguments = ["--city", "7"]
  Stdin.after(1s, before)
  Stdin.after(2s, "\x1b{Char(each(u8(' ')..=u8('~')))}")
  Stdin.after(9s, "{after}qy")
  expect main() == 0 and Stdout.out.ends_with(printed)
}

test "Esc by itself still asks whether to leave the cargo" {
  run_as_written()
  Env.arguments = ["--city", "7"]
  Stdin.after(1s, " {sofa_on_the_ground}\x1b")
  Stdin.after(2s, "nqy")
  expect main() == 0 and Stdout.out.contains("lose the fare?")
}

// All the output from the first day's fares on.
fn printed_fares() -> Text {
  start = Stdout.out.find_bytes("City 7, day") else panic("the fares are printed")
  Stdout.out[start..].utf8_lossy()
}

test "q and y at the results quit without starting another day, even if the y repeats" {
  run_as_written()
  Env.arguments = ["--city", "7"]
  Stdin.after(1s, " {idle_day}q")
  Stdin.after(2s, each("y", "yyy"))
  expect main() == 0 and Stdout.out.contains("Quit the game? Nothing is saved.")
  expect printed_fares() == "City 7, day 1: $0\n"
}

test "a rider who turns down quitting at the results can ride another day" {
  run_as_written()
  Env.arguments = ["--city", "7"]
  Stdin.after(1s, " {idle_day}?qnyqy")
  expect main() == 0 and printed_fares() == "City 7, day 1: $0\nCity 7, day 2: $0\n"
}

test "Ctrl-C at the results quits at once, with or without the question up" {
  run_as_written()
  Env.arguments = ["--city", "7"]
  Stdin.after(1s, " {idle_day}{each("", "q")}\x03")
  expect main() == 130 and printed_fares() == "City 7, day 1: $0\n"
}

test "with NO_COLOR, a late time is in reverse video, and one that's on time isn't" {
  run_as_written()
  Env.arguments = ["--city", "7"]
  Env.vars["NO_COLOR"] = "1"
  Stdin.after(1s, " {idle_morning}")
  Stdin.after(2s, "\x03")
  _ = main()

  // The game's last screen is what's drawn before it leaves the alternate one.
  var terminal = tui.Pane.new(80, 24, 0)
  _ = terminal.push(Stdout.out.cut_bytes("\x1b[?1049l").0)
  last = Screen.new(terminal.frame(0))
  expect last.time(:a) == "12:32?"
    and last.time_style(:a) == tui.Style { bold: true, reverse: true }
  expect last.time(:b) == "12:48?" and last.time_style(:b) == tui.Style { bold: true }
}
