// Arch Over the Gorge
//
// Runs the game on the terminal until the player quits.
import cli
import io
import screen_io { ScreenIo }
import terminal
import extra/term_ui as ui
import ./app { App }
import ./save_file { Place }

// Stack a stone arch across a gorge, and see if it stands. Press ? in the game for the keys.
data Options {
  save: cli.File?,  // keep your work in this file, and not in the usual place
}

Options is cli.Cli { save as "--save PATH" }

// How long the program has to finish after a signal such as SIGTERM.
const time_to_stop = 5s

// Takes over the terminal, runs the app until it ends, and then puts the terminal back.
fn run_on_screen(edit state: App) -> ui.Ending {
  (ending, received) = terminal.full_screen(time_to_stop, screen => with ScreenIo = screen.io() {
    has_color = ScreenIo.palette() is not :plain | :no_color
    ending = ui.run(
      edit state,
      ui.Options { uses_mouse: false },
      (edit draft, edit provider) => with ui.View = edit provider { draft.show(has_color) },
    )

    as_cleanup(() => state.autosave.finish(state.game))
    ending
  })

  // If a signal stopped the program, it exits by that signal once main has returned.
  if received is some(signal) { Signals.exit_with_signal(signal) }
  ending
}

fn main() -> u8 {
  options = cli.read<Options>("arch") catch e { return cli.report(e) }
  place = if options.save is some(named) {
    Place { folder: "{named.setting().parent_folder()}", path: named.path() }
  } else {
    save_file.usual_place() catch e { return io.report(1, "arch: {e}") }
  }

  (file, game) = save_file.open(place) catch refused {
    return io.report(1, "arch: can't use the save {place.path}: {refused.reason}")
  }

  var state = App.new(game, file)
  ending = run_on_screen(edit state) catch e {
    return io.report(1, "arch: can't use the terminal: {e}")
  }

  if state.autosave.saving.failure() is some(reason) {
    Log.line("arch: couldn't write the save {place.path}: {reason}")
  }

  match ending {
    :quit => if state.autosave.has_unsaved_work(state.game) { 1 } else { 0 }
    :interrupted => 130  // as a shell reports Ctrl-C
  }
}
