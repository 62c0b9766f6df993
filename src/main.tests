// These tests run the real main on a fake terminal. Time is simulated, so waiting takes no time.
import sockets { FakeSignals }
import system { FakeEnv, FakeLog, FakeStdin, FakeStdout }
import unix { FakeTerminal }
import extra/tui
import ./sketches { at }
import ./themes { Theme }

with Env = FakeEnv.new(),
  Log = FakeLog.new(),
  Signals = FakeSignals.new(),
  Stdin = FakeStdin { input: [], stays_open: true },
  Stdout, Console = FakeStdout.new(),
  Terminal = FakeTerminal.new()

test "q quits, and the terminal is put back" {
  // If the q were lost, the program would rightly keep running.
  run_as_written()
  Stdin.after(1s, "1")
  Stdin.after(2s, "q")
  expect main() == 0 and Terminal.mode is :normal
  expect Stdout.out.contains("You're seeking")
}

test "Ctrl-C isn't a success" {
  run_as_written()
  Stdin.after(1s, "\x03")
  expect main() == 130
}

test "the terminal is put back after SIGTERM" {
  run_as_written()  // If the signal were lost, the program would rightly keep running.
  Signals.after(1s, :term)
  _ = main()
  expect Terminal.mode is :normal and Signals.exit_signal == :term
}

test "it says so if there's no terminal" {
  Terminal.attached = false
  expect main() == 1 and Log.lines.any(line => line.contains("can't use the terminal"))
}

test "a bad seed is refused, and nothing is drawn" {
  (seed, message) = each(
    ("abc", "feet: SEED has to be an integer (see --help)"),
    ("-1", "feet: SEED is out of range (see --help)"),
    ("18446744073709551616", "feet: SEED is out of range (see --help)"),
  )

  Env.arguments = [seed]
  expect main() == 2 and Log.lines == [message] and Stdout.out.is_empty()
}

// Returns all that's drawn when a round is started with these arguments.
fn first_yard(args: List<Text>) -> List<u8> {
  Env.arguments = args
  Stdout.out.clear()
  Stdin.after(1s, "1")
  Stdin.after(2s, "q")
  expect main() == 0
  Stdout.out
}

test "a seed repeats its yard, and without one each yard is new" {
  run_as_written()
  expect first_yard(["7"]) == first_yard(["7"]) and first_yard(["7"]) != first_yard(["8"])
  expect first_yard([]) != first_yard([])
}

// Returns what's on a terminal of this kind once a seeker has whistled on seed 7.
fn after_a_whistle(term: Str) -> tui.Frame {
  run_as_written()
  (Env.arguments, Env.vars["TERM"]) = (["7"], term)
  Stdin.after(1s, "1w")
  Stdin.after(2s, "q")
  expect main() == 0
  themes.shown_after(Stdout.out.cut_bytes("\x1b[?1049l").0)  // That leaves the game's screen.
}

test "with 16 colors, the three grounds differ, and each is as in the legend" {
  frame = after_a_whistle(each("xterm", "screen"))
  cells = themes.cells_of(frame)
  grounds =
    [at(0, 5), at(4, 4), at(0, 0)].map(square => themes.corner_of(cells, square).style.background)
  expect grounds == themes.legends_grounds(frame)
  expect grounds[0] != grounds[1] and grounds[1] != grounds[2] and grounds[0] != grounds[2]
}

test "with 16 colors, a bark, the names of the keys and the shading stand out" {
  frame = after_a_whistle(each("xterm", "screen"))
  (x, y) = themes.place_of(frame, each("woof", "Tab pick", "w whistle", "░"))
  expect themes.cells_of(frame)[y][x].contrast(each(Theme.all)) >= 3.0
}
