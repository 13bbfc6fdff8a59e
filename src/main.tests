// These tests run the real main on a fake terminal. Time is simulated, so waiting takes no time.
import sockets { FakeSignals }
import system { FakeEnv, FakeLog, FakeStdin, FakeStdout }
import unix { FakeTerminal }
import extra/tui

with Env = FakeEnv.new(),
  Log = FakeLog.new(),
  Signals = FakeSignals.new(),
  Stdin = FakeStdin { input: [], stays_open: true },
  Stdout, Console = FakeStdout.new(),
  Terminal = FakeTerminal.new()

test "q and y quit, and the terminal is put back" {
  // If the q were lost, the program would rightly keep running.
  run_as_written()
  Stdin.after(1s, " .")
  Stdin.after(2s, "qy")
  expect main() == 0 and Terminal.mode is :normal
  expect Stdout.out.contains("Day")
}

test "Ctrl-C isn't a success" {
  run_as_written()
  Stdin.after(1s, "\x03")
  expect main() == 130
}

test "the terminal is put back after SIGTERM" {
  run_as_written()  // If the signal were lost, the program would rightly keep running.
  Signals.after(1s, :term)
  _ = main()
  expect Terminal.mode is :normal and Signals.exit_signal == :term
}

test "it says so if there's no terminal" {
  Terminal.attached = false
  expect main() == 1 and Log.lines.any(line => line.contains("can't use the terminal"))
}

test "a seed that isn't a number is refused" {
  Env.arguments = ["--seed", each("bear", "-1", "4294967296")]
  expect main() == 2
}

// Plays valley 7, and returns what's on the last screen.
fn runs_after(keys: Str) -> List<tui.Run> {
  Env.arguments = ["--seed", "7"]
  Stdin.after(1s, keys)
  Stdin.after(2s, "q")
  Stdin.after(3s, "y")
  expect main() == 0

  var screen = tui.Pane.new(80, 24, 0)
  _ = screen.push(Stdout.out.cut_bytes("Quit").0)
  expect screen.frame(0).text().contains("%%")
  screen.frame(0).runs().flat_map(row => copy row)
}

// The text whose color is its background's.
fn invisible_text_after(keys: Str) -> List<Text> {
  runs_after(keys)
    .filter(run => run.style.color == run.style.background and run.style.color is not :usual)
    .filter_map(run => if run.text.is_blank() { none } else { copy run.text.trim() })
}

test "the map can be read whatever colors the terminal has" {
  run_as_written()
  Env.vars["TERM"] = each("xterm", "screen", "linux", "vt100", "xterm-256color")
  if each(false, true) { Env.vars["COLORTERM"] = "truecolor" }
  expect invisible_text_after(" ") == []
}

test "the cursor and the way can be told apart whatever colors the terminal has" {
  run_as_written()
  Env.vars["TERM"] = each("vt100", "xterm", "xterm-256color")
  if each(false, true) { Env.vars["NO_COLOR"] = "1" }
  marked = runs_after(" xaa").filter(run => run.style.underline or run.style.reverse)
  expect marked.map(run => (run.text.char_count(), run.style.underline, run.style.reverse))
    == [(2, false, true), (2, true, false)]
}
