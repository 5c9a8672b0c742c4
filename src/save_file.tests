// Where the save is, which saves and paths are refused, its lock, and what's never written over.
import file_details
import io
import random
import sim
import server/scenarios {
  HostProcess, main_host, read_file, run_command, set_disk_fault, start_command, wait, write_file,
}
import ./design { Bay }
import ./machine {
  End, fresh_save, on_machine, press, quit, quit_unsaved, read_save, remove_lock, save_folder,
  save_name, save_path, saved_blocks, screen, start, stop, top_folder, usual_arguments, write_save,
}
import ./play/player { lay_all }
import ./solutions

with scenarios

// A save that hasn't been read or locked, for a test that needs no disk unless it writes.
pub fn unopened() -> SaveFile { SaveFile { place: Place { folder: ".", path: "save" } } }

const usual_save = "/home/player/.local/share/arch-over-the-gorge/save.json"

fn check_refused(path: Str, reason: Str) {
  before = read_file(path)
  result = run_command("--save {path}")
  expect result.exit_code == 1 and result.stdout == "" and result.stderr.lines().size == 1
  expect result.stderr.contains(path) and result.stderr.contains(reason)
  expect read_file(path) == before
}

fn all_names() -> List<Text> {
  main_host().run_function(() => io.walk(".", _ => true).map(entry => entry.name))
}

// The save from filling the first gorge, winning it and quitting.
fn make_backup() -> Text {
  app = start("--save backup")
  press(app, "{lay_all}\r", "New best!")
  quit(app)
  read_file("backup") else panic("there's no backup")
}

// Writes into the save's file, as cp does, or renames another onto it.
fn put_in_save(contents: Str, is_renamed: Bool) {
  main_host().run_function(() => if is_renamed {
    io.save("{save_folder}/copy", contents)
    io.rename("{save_folder}/copy", save_path)
  } else {
    file = io.open_to_write(save_path)
    file.resize(0)
    file.add(contents)
  })
}

// Starts a game, copies a backup over its save, lays a block and asks to quit.
fn start_overtaken(backup: Str) -> HostProcess {
  quit(start())
  app = start()
  put_in_save(backup, is_renamed: false)
  press(app, " ", "Not saved")
  expect screen(app).contains("Stone 45/48")
  press(app, "q", "Press q again")
  app
}

test "the save is in the user's folder for data, even if nothing was built" {
  (setting, path) = each(
    ("LANG=C.UTF-8", usual_save),
    ("XDG_DATA_HOME=", usual_save),
    ("XDG_DATA_HOME=/data", "/data/arch-over-the-gorge/save.json"),
  )
  on_machine(settings: ["HOME=/home/player", setting], () => {
    quit(start(""))
    expect saved_blocks(path) == 0
  })
}

test "LOCALAPPDATA comes before HOME, and XDG_DATA_HOME before both" {
  (setting, folder) = each(("LANG=C.UTF-8", "/local"), ("XDG_DATA_HOME=/data", "/data"))
  settings = ["HOME=/home/player", "LOCALAPPDATA=/local", setting]
  on_machine(settings: settings, () => {
    quit(start(""))
    for other in ["/home/player/.local/share", "/local", "/data"] {
      expect (read_file("{other}/arch-over-the-gorge/save.json") is not none) == (other == folder)
    }
  })
}

test "with no usual place, the game asks for --save" {
  on_machine(() => {
    result = run_command("")
    expect result.exit_code == 1
    expect result.stderr == "arch: HOME: it isn't set, so name a save with --save\n"
  })
}

test "--help lists --save, a wrong option is one line and exit 2, and neither makes a file" {
  on_machine(settings: ["HOME=home"], () => {
    before = all_names()
    help = run_command("--help")
    expect help.exit_code == 0 and help.stdout.contains("--save PATH")
    for arguments in ["--wat", "--save"] {
      result = run_command(arguments)
      expect result.exit_code == 2 and result.stdout == "" and result.stderr.lines().size == 1
    }

    expect all_names() == before
  })
}

test "a bad save is refused in one line that names it, and is left as it was" {
  good = save.finished()
  var greedy = copy good, boastful = copy good
  greedy.gorges[0].design = good.gorges[0].design.map(bay => Bay { ..bay, depth: 4 })
  greedy.gorges[0].design[0].depth += 1
  boastful.gorges[4].best = solutions.as_laid(4).bays
  whole = good.encode()
  on_machine(() => {
    for (contents, reason) in [
      (Text("hello"), "damaged"),
      ("", "damaged"),
      (whole[..whole.size / 2], "damaged"),
      (greedy.encode(), "rule of building"),
      (boastful.encode(), "isn't a bridge"),
    ] {
      write_file("my/save", contents)
      check_refused("my/save", reason)
    }

    write_file("my/folder/file", "")
    check_refused("my/folder", "folder")
    expect read_file("my/folder.lock") is none
  })
}

test "a path that can't be saved to is refused, and nothing is made" {
  on_machine(() => {
    before = all_names()
    check_refused(each("saves/", "z/../up.json"), "folder")
    expect all_names() == before
  })
}

test "any path is either saved to, or refused with nothing made" {
  set_time_limit(120s)
  names = ["new", "old", "link", ".", "..", ""]
  path = "x/y/z/{each(names)}/{each(names)}/{each(names)}"
  on_machine(() => {
    write_file("x/y/z/old/file", "")
    main_host().run_function(() => file_details.make_symlink("gone/save", "x/y/z/link"))
    before = all_names()
    app = start_command("--save {path}", has_terminal: true)
    if app.wait_for_exit(100ms) is some(code) {
      expect code == 1 and app.terminal_output().contains("can't use the save")
      expect all_names() == before
    } else {
      app.type_text(" ")
      quit(app)
      expect saved_blocks(path) == 1
    }
  })
}

test "a second game on a save is refused under any name, and the first still saves" {
  on_machine(() => {
    first = start()
    check_refused(save_name, "another game")
    press(first, " ", "Stone 45/48")
    wait(1s)
    main_host().run_function(() => file_details.make_symlink(save_path, "link"))
    for path in [save_name, "{top_folder}/../{save_path}", "link"] {
      check_refused(path, "another game")
    }

    quit(start("--save {save_folder}/other"))

    press(first, " ", "Stone 42/48")
    wait(1s)
    expect saved_blocks() == 2
    quit(first)
  })
}

test "a save that can't be written or locked opens, and is written once it can be" {
  on_machine(() => {
    write_save(fresh_save())
    main_host().run_function(() => file_details.chmod(save_folder, 0o500))
    app = start()
    press(app, " ", "Not saved")
    main_host().run_function(() => file_details.chmod(save_folder, 0o700))
    wait(1s)
    expect saved_blocks() == 1
    check_refused(save_name, "another game")
    quit(app)
  })
}

test "if the save's folder is removed, the next change makes it and locks it again" {
  on_machine(() => {
    app = start()
    main_host().run_function(() => io.remove_tree(top_folder))
    press(app, " ", "Stone 45/48")
    wait(1s)
    expect saved_blocks() == 1
    check_refused(save_name, "another game")
    quit(app)
  })
}

test "a game that has lost its lock never overwrites what another has saved" {
  on_machine(() => {
    first = start()
    remove_lock()
    second = start()
    press(second, "{lay_all}\r", "New best!")
    press(first, " ", "Not saved")
    quit(second)
    wait(1s)
    press(first, "q", "Press q again")
    quit_unsaved(first, "the save was changed by something else")
    press(start(), "", "(best 81%)")
  })
}

test "a backup that's copied over the save is kept, however the game ends" {
  on_machine(() => {
    backup = make_backup()
    quit(start())
    app = start()
    put_in_save(backup, is_renamed: each(false, true))
    end = each(End.all)
    stop(app, end)
    expect app.wait_for_exit(1s) is some(code) and (code == 0) == (end is :key)
    expect read_save() == backup
    expect not app.terminal_output().contains("couldn't write")
    press(start(), "", "(best 81%)")
  })
}

test "a change isn't written over a backup, and is once the backup is moved away" {
  on_machine(() => {
    backup = make_backup()
    app = start_overtaken(backup)
    main_host().run_function(() => io.rename(save_path, "moved"))
    press(app, " ", "Stone 42/48")
    wait(1s)
    expect not screen(app).contains("Not saved")
    quit(app)
    expect read_file("moved") == backup
    press(start(), "", "Stone 42/48")
  })
}

test "quitting with a change that a backup is in the way of says so, and fails" {
  on_machine(() => {
    backup = make_backup()
    quit_unsaved(start_overtaken(backup), "the save was changed by something else")
    expect read_save() == backup
  })
}

test "a backup that lands while a write waits for the disk is kept" {
  on_machine(() => {
    app = start()
    set_disk_fault(:slow(2s))
    app.type_text(" ")
    wait(1s)
    write_save("the backup")
    press(app, "", "Not saved")
    expect read_save() == "the backup"
    app.signal(:kill)
  })
}

test "a write that fails halfway isn't taken for something else's" {
  on_machine(() => {
    app = start()
    set_disk_fault(:error_after(each(0, 1)))
    press(app, " ", "Not saved")
    press(app, " ", "Stone 42/48")
    wait(1s)
    set_disk_fault(:ok)
    quit(app)
    expect saved_blocks() == 2
  })
}

test "whatever else is put in the save stays there, and nothing else stops a write" (seed: u32) {
  set_time_limit(120s)
  others = [save.finished().encode(), "hello", ""]
  on_machine(() => {
    var rng = random.new(seed), foreign: Text? = none
    if rng.chance(0.5) { write_save(fresh_save()) }
    app = start()
    for _ in 0..rng.below(8) {
      match rng.below(5) {
        0 => {
          other = others[rng.below(others.size)]
          main_host().run_function(() => io.make_folders(save_folder))
          put_in_save(other, is_renamed: rng.chance(0.5))
          foreign = other
        }
        1 => {
          main_host().run_function(
            () => io.remove_tree(if rng.chance(0.5) { top_folder } else { save_path })
          )
          foreign = none
        }
        2 => remove_lock()
        else => {
          app.type_text("w")
          wait(400ms)
          expect screen(app).contains("Not saved") == (foreign is not none)
        }
      }

      if foreign is some(kept) { expect read_save() == kept }
    }

    app.type_text(["", "w", "q"][rng.below(3)])
    stop(app, End.all[rng.below(End.all.size)])
    wait(1s)
    if foreign is some(kept) { expect read_save() == kept }
    app.signal(:kill)
  })
}

test "a kill, a power cut or a failing disk at any moment leaves a save that opens" {
  set_time_limit(120s)
  on_machine(files: [(save_name, fresh_save())], () => {
    simulate(() => {
      app = start_command(usual_arguments, has_terminal: true)
      app.type_text("  ")
      wait(400ms)
      app.type_text("  ")
      app.signal(:term)
      _ = app.wait_for_exit(10s)
    })

    expect saved_blocks() <= 4
  })
}
