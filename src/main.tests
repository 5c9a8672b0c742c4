// These tests run the real main on a fake terminal. Time is simulated, so waiting takes no time.
import sim
import sockets { FakeSignals }
import system { FakeDisk, FakeEnv, FakeLog, FakeStdin, FakeStdout }
import unix { FakeTerminal }
import ./game

fn env_with_home() -> FakeEnv {
  var env = FakeEnv.new()
  env.vars["HOME"] = "/home/player"
  env
}

with Env = env_with_home(),
  Fs, Disk, FileInfo, FileControl = FakeDisk.new(),
  Log = FakeLog.new(),
  Signals = FakeSignals.new(),
  Stdin = FakeStdin { input: [], stays_open: true },
  Stdout, Console = FakeStdout.new(),
  Terminal = FakeTerminal.new()

test "q quits, and the terminal is put back" {
  // If the q were lost, the program would rightly keep running.
  run_as_written()
  Stdin.after(1s, "n")
  Stdin.after(2s, "q")
  expect main() == 0 and Terminal.mode is :normal
  expect Stdout.out.contains("Abbot")
}

test "Ctrl-C isn't a success" {
  run_as_written()
  Stdin.after(1s, "\x03")
  expect main() == 130
}

test "the terminal is put back after SIGTERM" {
  run_as_written()  // If the signal were lost, the program would rightly keep running.
  Signals.after(1s, :term)
  _ = main()
  expect Terminal.mode is :normal and Signals.exit_signal == :term
}

test "it says so if there's no terminal" {
  Terminal.attached = false
  expect main() == 1 and Log.lines.any(line => line.contains("can't use the terminal"))
}

test "after a panic in a trial, the game goes on and r restores the design" {
  run_as_written()
  sim.allow_panics(4)  // one for each tick before the r
  (file, _) = save_file.open(save_file.usual_place())
  var state = App.new(game.broken(), file)
  Stdin.after(1100ms, "r")
  Stdin.after(2s, " ")
  Stdin.after(3s, "q")
  expect run_on_screen(edit state) is :quit
  expect state.game.design().bays.count(bay => bay.is_laid()) == 3
}

test "a write that shares its event with a panic isn't taken for something else's" {
  run_as_written()
  (file, _) = save_file.open(save_file.usual_place())
  var state = App.new(game.broken(), file)
  var dropped = copy state  // as the screen drops it after a panic
  dropped.autosave.finish(dropped.game)
  state.game.act(:restore)
  state.game.act(:build(:change(:lay)))
  state.autosave.finish(state.game)
  expect state.autosave.saving is :written(_)
}
