// When the game is written, and what the player is told if it can't be.
import file_details
import io
import server/scenarios {
  DiskFault, HostProcess, main_host, remove_file, set_disk_fault, wait, write_file,
}
import ./machine {
  End, on_machine, press, quit, quit_unsaved, remove_lock, save_folder, save_name, save_path,
  saved_blocks, screen, start, stop, write_save,
}
import ./play/player { lay_all }

with scenarios

// As it is after a write that failed for this reason.
pub fn failed(reason: LogLine) -> Autosave {
  Autosave { file: save_file.unopened(), saving: :failed(reason) }
}

// Starts a game, and lays a block that can't be saved.
fn start_failing() -> HostProcess {
  app = start()
  set_disk_fault(each(DiskFault.full, :error))
  press(app, " ", "Not saved")
  expect screen(app).contains("Stone 45/48")
  app
}

fn replace_folder_by_file() {
  main_host().run_function(() => io.remove_tree(save_folder))
  write_file(save_folder.display(), "")
}

table Trouble    | reason: Str {
  full_disk      | "the disk is full"
  failing_disk   | "the system reported an error"
  closed_folder  | "access is denied"
  folder_is_file | "part of the save's path isn't a folder"
  save_is_folder | "the save isn't a plain file"
  other_game     | "something else is using the save"
  other_contents | "the save was changed by something else"
}

// Removes the save, and keeps it from being written anew.
fn cause(trouble: Trouble) {
  remove_file(save_name)
  match trouble {
    :full_disk => set_disk_fault(:full)
    :failing_disk => set_disk_fault(:error, checks_next_run: false)
    :closed_folder => main_host().run_function(() => file_details.chmod(save_folder, 0o500))
    :folder_is_file => replace_folder_by_file()
    :save_is_folder => write_file("{save_path}/file", "")
    :other_game => {
      remove_lock()
      _ = start()
    }
    :other_contents => write_save("hello")
  }
}

test "however the game ends, it reopens in the same gorge with every design and best" {
  on_machine(() => {
    first = start()
    press(first, "{lay_all}\r", "New best!")
    press(first, "\r{lay_all}\r", "Out comes")
    end = each(End.all)
    if end is :key | :kill { wait(2s) }
    stop(first, end)
    expect first.wait_for_exit(1s) is not none
    second = start()
    for text in ["2/8 Abbot's Leap", "Stone 3/42", "Bay 1:", "┃"] { press(second, "", text) }
    press(second, "u", "nothing to undo")
    press(second, "p", "(best 81%)")
    press(second, "", "Stone 12/48")
    quit(second)
  })
}

test "a mirroring is saved like any other change" {
  on_machine(() => {
    first = start()
    press(first, "{lay_all}w+b", "Ballast 11/12")
    wait(1s)
    press(first, "<", "Stone 10/48")
    press(first, "", "Ballast 10/12")
    if each(End.key, :kill) is :key {
      quit(first)
    } else {
      wait(1s)
      first.signal(:kill)
      expect first.wait_for_exit(1s) is not none
    }

    second = start()
    press(second, "", "Bay 1: height 16, depth 4, ballast 1")
    press(second, "d".repeat(11), "Bay 12: height 16, depth 4, ballast 1")
    press(second, "\r", "79% of the depth to spare")
    quit(second)
  })
}

test "each change is written within a second, even while keys keep coming" {
  on_machine(() => {
    app = start()
    for count in 1..=12 {
      app.type_text(" ")
      wait(200ms)
      if count >= 5 { expect saved_blocks() >= count - 4 }
    }

    wait(800ms)
    expect saved_blocks() == 12
    quit(app)
  })
}

test "a change is written before Ctrl-Z suspends the game" {
  on_machine(() => {
    app = start()
    app.type_text(" \x1a")
    wait(100ms)
    expect saved_blocks() == 1
    app.signal(:kill)
  })
}

test "while the save can't be written, q warns, and only a second q straight after quits" {
  on_machine(() => {
    app = start_failing()
    press(app, "q", "Press q again")
    press(app, " ", "Stone 42/48")
    press(app, "?", "Esc goes back")
    expect screen(app).contains("Not saved") and not screen(app).contains("Press q again")

    press(app, "q", "Press q again")
    wait(2s)
    expect screen(app).contains("Not saved") and not screen(app).contains("Esc goes back")
    app.type_text("q")
    expect app.wait_for_exit(1s) == 1
    expect app.terminal_output().contains("couldn't write the save")
  })
}

test "once the save can be written again, it is, and one q quits" {
  on_machine(() => {
    app = start_failing()
    (keys, blocks) = each((" ", 2), ("q", 1), ("u", 0))
    app.type_text(keys)
    wait(1s)
    expect screen(app).contains("Not saved")
    set_disk_fault(:ok)
    wait(1s)
    expect saved_blocks() == blocks
    expect not screen(app).contains("Not saved") and not screen(app).contains("Press q again")
    quit(app)
  })
}

test "q warns of a change that can't be saved, however soon it follows" {
  on_machine(() => {
    app = start()
    set_disk_fault(:full)
    press(app, " q", "Press q again")
    expect screen(app).contains("Not saved")
    quit_unsaved(app, "the disk is full")
  })
}

test "if the save's folder becomes a file, quitting says so, and Ctrl-C keeps its code" {
  reason = "part of the save's path isn't a folder"
  on_machine(() => {
    app = start()
    replace_folder_by_file()
    press(app, " ", "Not saved")
    if each(End.key, :ctrl_c) is :key {
      press(app, "q", "Press q again")
      quit_unsaved(app, reason)
    } else {
      stop(app, :ctrl_c)
      expect app.wait_for_exit(1s) == 130 and app.terminal_output().contains(reason)
    }
  })
}

test "whatever keeps a change out of the save, q warns with the reason and then fails" {
  on_machine(() => {
    app = start()
    trouble = each(Trouble.all)
    cause(trouble)
    press(app, each(" q", " ?q", "nq"), "Press q again")
    quit_unsaved(app, trouble.reason)
  })
}

test "a change isn't saved if its save has gone, and can't be written anew" {
  on_machine(() => {
    app = start()
    app.type_text(" ")
    wait(1s)
    trouble = each(Trouble.full_disk, :failing_disk, :closed_folder, :folder_is_file, :other_game)
    cause(trouble)
    press(app, "q", "Press q again")
    quit_unsaved(app, trouble.reason)
  })
}

test "with no change, q quits at once whatever the trouble" {
  on_machine(() => {
    app = start()
    cause(each(Trouble.all))
    quit(app)
  })
}

test "a missing save that can't be made is reported, but with no change that's no failure" {
  on_machine(() => {
    app = start()
    set_disk_fault(:full)
    quit(app)
    expect app.terminal_output().contains("couldn't write the save {save_path}: the disk is full")
  })
}

test "a write that succeeds takes the warning back, so that q warns of the next failure" {
  on_machine(() => {
    app = start_failing()
    press(app, "q", "Press q again")
    set_disk_fault(:ok)
    wait(1s)
    cause(:folder_is_file)
    press(app, "q", "Press q again")
    quit_unsaved(app, Trouble.folder_is_file.reason)
  })
}
