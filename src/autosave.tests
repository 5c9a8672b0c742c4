// These tests run whole games on a simulated machine, one after another or side by side.
import file_details
import io
import random
import sim
import server/scenarios {
  DiskFault, HostProcess, main_host, set_disk_fault, read_file, remove_file, run_command,
  start_command, wait, write_file,
}
import extra/tui
import ./design { Bay }
import ./main as program
import ./play/player { lay_all, message }
import ./solutions

with scenarios

const usual_save = "/home/player/.local/share/arch-over-the-gorge/save.json"

// The tests' save is two folders down, both of which the game has to make.
const top_folder: Path = "a"
const save_folder: Path = "{top_folder}/b"
const save_path: Path = "{save_folder}/save"
const save_name = save_path.display()
const usual_arguments = "--save {save_path}"

// Runs the scene on a machine that has the game, these variables and these files.
fn on_machine(settings: [Str] = [], files: [(Str, [u8])] = [], scene: fn()) {
  scenarios.run(program.main, autostart: false, settings: settings, files: files, scene)
}

fn read_save() -> Text? { read_file(save_name) }
fn write_save(contents: Str) { write_file(save_name, contents) }
fn remove_lock() { remove_file("{save_name}.lock") }

// What's in the save of a game with nothing built.
fn fresh_save() -> Text { Save.of(Game.new()).encode() }

// As it is after a write that failed for this reason.
pub fn failed(reason: LogLine) -> Autosave {
  Autosave { file: save_file.unopened(), saving: :failed(reason) }
}

fn screen(app: HostProcess) -> Text {
  var pane = tui.Pane.new(80, 24, 0)
  _ = pane.push(app.terminal_output().bytes)
  pane.frame(0).text()
}

// Types the keys, and waits for the screen to show the text.
fn press(app: HostProcess, keys: Str, expected: Str) {
  app.type_text(keys)
  for _ in 0..50 {
    if screen(app).contains(expected) { return }
    wait(100ms)
  }

  expect screen(app).contains(expected)
}

fn start(arguments: Str = usual_arguments) -> HostProcess {
  app = start_command(arguments, has_terminal: true)
  press(app, "", "q quit")
  app
}

fn quit(app: HostProcess) {
  app.type_text("q")
  expect app.wait_for_exit(1s) == 0
}

// How many blocks the first gorge has, in the save as it is now.
fn saved_blocks(path: Str = save_name) -> Int {
  contents = read_file(path) else panic("there's no save")
  Save.decode(contents).resume().designs[0].bays.count(bay => bay.is_laid())
}

type End = key | ctrl_c | hang_up | terminate | kill

fn stop(app: HostProcess, end: End) {
  match end {
    :key => app.type_text("q")
    :ctrl_c => app.type_text("\x03")
    :hang_up => app.signal(:hup)
    :terminate => app.signal(:term)
    :kill => app.signal(:kill)
  }
}

test "however the game ends, it reopens in the same gorge with every design and best" {
  on_machine(() => {
    first = start()
    press(first, "{lay_all}\r", "New best!")
    press(first, "\r{lay_all}\r", "Out comes")
    end = each(End.all)
    if end is :key | :kill { wait(2s) }
    stop(first, end)
    expect first.wait_for_exit(1s) is not none
    second = start()
    for text in ["2/8 Abbot's Leap", "Stone 3/42", "Bay 1:", "┃"] { press(second, "", text) }
    press(second, "u", "nothing to undo")
    press(second, "p", "(best 81%)")
    press(second, "", "Stone 12/48")
    quit(second)
  })
}

test "a mirroring is saved like any other change" {
  on_machine(() => {
    first = start()
    press(first, "{lay_all}w+b", "Ballast 11/12")
    wait(1s)
    press(first, "<", "Stone 10/48")
    press(first, "", "Ballast 10/12")
    if each(End.key, :kill) is :key {
      quit(first)
    } else {
      wait(1s)
      first.signal(:kill)
      expect first.wait_for_exit(1s) is not none
    }

    second = start()
    press(second, "", "Bay 1: height 16, depth 4, ballast 1")
    press(second, "d".repeat(11), "Bay 12: height 16, depth 4, ballast 1")
    press(second, "\r", "79% of the depth to spare")
    quit(second)
  })
}

test "the save is in the user's folder for data, even if nothing was built" {
  (setting, path) = each(
    ("LANG=C.UTF-8", usual_save),
    ("XDG_DATA_HOME=", usual_save),
    ("XDG_DATA_HOME=/data", "/data/arch-over-the-gorge/save.json"),
  )
  on_machine(settings: ["HOME=/home/player", setting], () => {
    quit(start(""))
    expect saved_blocks(path) == 0
  })
}

test "LOCALAPPDATA comes before HOME, and XDG_DATA_HOME before both" {
  (setting, folder) = each(("LANG=C.UTF-8", "/local"), ("XDG_DATA_HOME=/data", "/data"))
  settings = ["HOME=/home/player", "LOCALAPPDATA=/local", setting]
  on_machine(settings: settings, () => {
    quit(start(""))
    for other in ["/home/player/.local/share", "/local", "/data"] {
      expect (read_file("{other}/arch-over-the-gorge/save.json") is not none) == (other == folder)
    }
  })
}

test "with no usual place, the game asks for --save" {
  on_machine(() => {
    result = run_command("")
    expect result.exit_code == 1
    expect result.stderr == "arch: HOME: it isn't set, so name a save with --save\n"
  })
}

test "--help lists --save, a wrong option is one line and exit 2, and neither makes a file" {
  on_machine(settings: ["HOME=home"], () => {
    before = all_names()
    help = run_command("--help")
    expect help.exit_code == 0 and help.stdout.contains("--save PATH")
    for arguments in ["--wat", "--save"] {
      result = run_command(arguments)
      expect result.exit_code == 2 and result.stdout == "" and result.stderr.lines().size == 1
    }

    expect all_names() == before
  })
}

test "each change is written within a second, even while keys keep coming" {
  on_machine(() => {
    app = start()
    for count in 1..=12 {
      app.type_text(" ")
      wait(200ms)
      if count >= 5 { expect saved_blocks() >= count - 4 }
    }

    wait(800ms)
    expect saved_blocks() == 12
    quit(app)
  })
}

test "a change is written before Ctrl-Z suspends the game" {
  on_machine(() => {
    app = start()
    app.type_text(" \x1a")
    wait(100ms)
    expect saved_blocks() == 1
    app.signal(:kill)
  })
}

fn check_refused(path: Str, reason: Str) {
  before = read_file(path)
  result = run_command("--save {path}")
  expect result.exit_code == 1 and result.stdout == "" and result.stderr.lines().size == 1
  expect result.stderr.contains(path) and result.stderr.contains(reason)
  expect read_file(path) == before
}

test "a bad save is refused in one line that names it, and is left as it was" {
  good = save.finished()
  var greedy = copy good, boastful = copy good
  greedy.gorges[0].design = good.gorges[0].design.map(bay => Bay { ..bay, depth: 4 })
  greedy.gorges[0].design[0].depth += 1
  boastful.gorges[4].best = solutions.as_laid(4).bays
  whole = good.encode()
  on_machine(() => {
    for (contents, reason) in [
      (Text("hello"), "damaged"),
      ("", "damaged"),
      (whole[..whole.size / 2], "damaged"),
      (greedy.encode(), "rule of building"),
      (boastful.encode(), "isn't a bridge"),
    ] {
      write_file("my/save", contents)
      check_refused("my/save", reason)
    }

    write_file("my/folder/file", "")
    check_refused("my/folder", "folder")
    expect read_file("my/folder.lock") is none
  })
}

test "a path that can't be saved to is refused, and nothing is made" {
  on_machine(() => {
    before = all_names()
    check_refused(each("saves/", "z/../up.json"), "folder")
    expect all_names() == before
  })
}

fn all_names() -> List<Text> {
  main_host().run_function(() => io.walk(".", _ => true).map(entry => entry.name))
}

test "any path is either saved to, or refused with nothing made" {
  set_time_limit(120s)
  names = ["new", "old", "link", ".", "..", ""]
  path = "x/y/z/{each(names)}/{each(names)}/{each(names)}"
  on_machine(() => {
    write_file("x/y/z/old/file", "")
    main_host().run_function(() => file_details.make_symlink("gone/save", "x/y/z/link"))
    before = all_names()
    app = start_command("--save {path}", has_terminal: true)
    if app.wait_for_exit(100ms) is some(code) {
      expect code == 1 and app.terminal_output().contains("can't use the save")
      expect all_names() == before
    } else {
      app.type_text(" ")
      quit(app)
      expect saved_blocks(path) == 1
    }
  })
}

test "a second game on a save is refused under any name, and the first still saves" {
  on_machine(() => {
    first = start()
    check_refused(save_name, "another game")
    press(first, " ", "Stone 45/48")
    wait(1s)
    main_host().run_function(() => file_details.make_symlink(save_path, "link"))
    for path in [save_name, "{top_folder}/../{save_path}", "link"] {
      check_refused(path, "another game")
    }

    quit(start("--save {save_folder}/other"))

    press(first, " ", "Stone 42/48")
    wait(1s)
    expect saved_blocks() == 2
    quit(first)
  })
}

// Starts a game, and lays a block that can't be saved.
fn start_failing() -> HostProcess {
  app = start()
  set_disk_fault(each(DiskFault.full, :error))
  press(app, " ", "Not saved")
  expect screen(app).contains("Stone 45/48")
  app
}

test "while the save can't be written, q warns, and only a second q straight after quits" {
  on_machine(() => {
    app = start_failing()
    press(app, "q", "Press q again")
    press(app, " ", "Stone 42/48")
    press(app, "?", "Esc goes back")
    expect screen(app).contains("Not saved") and not screen(app).contains("Press q again")

    press(app, "q", "Press q again")
    wait(2s)
    expect screen(app).contains("Not saved") and not screen(app).contains("Esc goes back")
    app.type_text("q")
    expect app.wait_for_exit(1s) == 1
    expect app.terminal_output().contains("couldn't write the save")
  })
}

test "once the save can be written again, it is, and one q quits" {
  on_machine(() => {
    app = start_failing()
    (keys, blocks) = each((" ", 2), ("q", 1), ("u", 0))
    app.type_text(keys)
    wait(1s)
    expect screen(app).contains("Not saved")
    set_disk_fault(:ok)
    wait(1s)
    expect saved_blocks() == blocks
    expect not screen(app).contains("Not saved") and not screen(app).contains("Press q again")
    quit(app)
  })
}

test "q warns of a change that can't be saved, however soon it follows" {
  on_machine(() => {
    app = start()
    set_disk_fault(:full)
    press(app, " q", "Press q again")
    expect screen(app).contains("Not saved")
    quit_unsaved(app, "the disk is full")
  })
}

test "a save that can't be written or locked opens, and is written once it can be" {
  on_machine(() => {
    write_save(fresh_save())
    main_host().run_function(() => file_details.chmod(save_folder, 0o500))
    app = start()
    press(app, " ", "Not saved")
    main_host().run_function(() => file_details.chmod(save_folder, 0o700))
    wait(1s)
    expect saved_blocks() == 1
    check_refused(save_name, "another game")
    quit(app)
  })
}

test "if the save's folder is removed, the next change makes it and locks it again" {
  on_machine(() => {
    app = start()
    main_host().run_function(() => io.remove_tree(top_folder))
    press(app, " ", "Stone 45/48")
    wait(1s)
    expect saved_blocks() == 1
    check_refused(save_name, "another game")
    quit(app)
  })
}

test "a game that has lost its lock never overwrites what another has saved" {
  on_machine(() => {
    first = start()
    remove_lock()
    second = start()
    press(second, "{lay_all}\r", "New best!")
    press(first, " ", "Not saved")
    quit(second)
    wait(1s)
    press(first, "q", "Press q again")
    quit_unsaved(first, "the save was changed by something else")
    press(start(), "", "(best 81%)")
  })
}

// The save from filling the first gorge, winning it and quitting.
fn make_backup() -> Text {
  app = start("--save backup")
  press(app, "{lay_all}\r", "New best!")
  quit(app)
  read_file("backup") else panic("there's no backup")
}

// Writes into the save's file, as cp does, or renames another onto it.
fn put_in_save(contents: Str, is_renamed: Bool) {
  main_host().run_function(() => if is_renamed {
    io.save("{save_folder}/copy", contents)
    io.rename("{save_folder}/copy", save_path)
  } else {
    file = io.open_to_write(save_path)
    file.resize(0)
    file.add(contents)
  })
}

test "a backup that's copied over the save is kept, however the game ends" {
  on_machine(() => {
    backup = make_backup()
    quit(start())
    app = start()
    put_in_save(backup, is_renamed: each(false, true))
    end = each(End.all)
    stop(app, end)
    expect app.wait_for_exit(1s) is some(code) and (code == 0) == (end is :key)
    expect read_save() == backup
    expect not app.terminal_output().contains("couldn't write")
    press(start(), "", "(best 81%)")
  })
}

// Starts a game, copies a backup over its save, lays a block and asks to quit.
fn start_overtaken(backup: Str) -> HostProcess {
  quit(start())
  app = start()
  put_in_save(backup, is_renamed: false)
  press(app, " ", "Not saved")
  expect screen(app).contains("Stone 45/48")
  press(app, "q", "Press q again")
  app
}

test "a change isn't written over a backup, and is once the backup is moved away" {
  on_machine(() => {
    backup = make_backup()
    app = start_overtaken(backup)
    main_host().run_function(() => io.rename(save_path, "moved"))
    press(app, " ", "Stone 42/48")
    wait(1s)
    expect not screen(app).contains("Not saved")
    quit(app)
    expect read_file("moved") == backup
    press(start(), "", "Stone 42/48")
  })
}

// Presses q at the warning, which has to give this reason, as does the closing line.
fn quit_unsaved(app: HostProcess, reason: Str) {
  expect message(screen(app)).lower_ascii().contains(reason)
  app.type_text("q")
  expect app.wait_for_exit(1s) == 1
  expect app.terminal_output().contains("couldn't write the save {save_path}: {reason}")
}

test "quitting with a change that a backup is in the way of says so, and fails" {
  on_machine(() => {
    backup = make_backup()
    quit_unsaved(start_overtaken(backup), "the save was changed by something else")
    expect read_save() == backup
  })
}

fn replace_folder_by_file() {
  main_host().run_function(() => io.remove_tree(save_folder))
  write_file(save_folder.display(), "")
}

test "if the save's folder becomes a file, quitting says so, and Ctrl-C keeps its code" {
  reason = "part of the save's path isn't a folder"
  on_machine(() => {
    app = start()
    replace_folder_by_file()
    press(app, " ", "Not saved")
    if each(End.key, :ctrl_c) is :key {
      press(app, "q", "Press q again")
      quit_unsaved(app, reason)
    } else {
      stop(app, :ctrl_c)
      expect app.wait_for_exit(1s) == 130 and app.terminal_output().contains(reason)
    }
  })
}

table Trouble    | reason: Str {
  full_disk      | "the disk is full"
  failing_disk   | "the system reported an error"
  closed_folder  | "access is denied"
  folder_is_file | "part of the save's path isn't a folder"
  save_is_folder | "the save isn't a plain file"
  other_game     | "something else is using the save"
  other_contents | "the save was changed by something else"
}

// Removes the save, and keeps it from being written anew.
fn cause(trouble: Trouble) {
  remove_file(save_name)
  match trouble {
    :full_disk => set_disk_fault(:full)
    :failing_disk => set_disk_fault(:error, checks_next_run: false)
    :closed_folder => main_host().run_function(() => file_details.chmod(save_folder, 0o500))
    :folder_is_file => replace_folder_by_file()
    :save_is_folder => write_file("{save_path}/file", "")
    :other_game => {
      remove_lock()
      _ = start()
    }
    :other_contents => write_save("hello")
  }
}

test "whatever keeps a change out of the save, q warns with the reason and then fails" {
  on_machine(() => {
    app = start()
    trouble = each(Trouble.all)
    cause(trouble)
    press(app, each(" q", " ?q", "nq"), "Press q again")
    quit_unsaved(app, trouble.reason)
  })
}

test "a change isn't saved if its save has gone, and can't be written anew" {
  on_machine(() => {
    app = start()
    app.type_text(" ")
    wait(1s)
    trouble = each(Trouble.full_disk, :failing_disk, :closed_folder, :folder_is_file, :other_game)
    cause(trouble)
    press(app, "q", "Press q again")
    quit_unsaved(app, trouble.reason)
  })
}

test "with no change, q quits at once whatever the trouble" {
  on_machine(() => {
    app = start()
    cause(each(Trouble.all))
    quit(app)
  })
}

test "a missing save that can't be made is reported, but with no change that's no failure" {
  on_machine(() => {
    app = start()
    set_disk_fault(:full)
    quit(app)
    expect app.terminal_output().contains("couldn't write the save {save_path}: the disk is full")
  })
}

test "a write that succeeds takes the warning back, so that q warns of the next failure" {
  on_machine(() => {
    app = start_failing()
    press(app, "q", "Press q again")
    set_disk_fault(:ok)
    wait(1s)
    cause(:folder_is_file)
    press(app, "q", "Press q again")
    quit_unsaved(app, Trouble.folder_is_file.reason)
  })
}

test "a backup that lands while a write waits for the disk is kept" {
  on_machine(() => {
    app = start()
    set_disk_fault(:slow(2s))
    app.type_text(" ")
    wait(1s)
    write_save("the backup")
    press(app, "", "Not saved")
    expect read_save() == "the backup"
    app.signal(:kill)
  })
}

test "a write that fails halfway isn't taken for something else's" {
  on_machine(() => {
    app = start()
    set_disk_fault(:error_after(each(0, 1)))
    press(app, " ", "Not saved")
    press(app, " ", "Stone 42/48")
    wait(1s)
    set_disk_fault(:ok)
    quit(app)
    expect saved_blocks() == 2
  })
}

test "whatever else is put in the save stays there, and nothing else stops a write" (seed: u32) {
  set_time_limit(120s)
  others = [save.finished().encode(), "hello", ""]
  on_machine(() => {
    var rng = random.new(seed), foreign: Text? = none
    if rng.chance(0.5) { write_save(fresh_save()) }
    app = start()
    for _ in 0..rng.below(8) {
      match rng.below(5) {
        0 => {
          other = others[rng.below(others.size)]
          main_host().run_function(() => io.make_folders(save_folder))
          put_in_save(other, is_renamed: rng.chance(0.5))
          foreign = other
        }
        1 => {
          main_host().run_function(
            () => io.remove_tree(if rng.chance(0.5) { top_folder } else { save_path })
          )
          foreign = none
        }
        2 => remove_lock()
        else => {
          app.type_text("w")
          wait(400ms)
          expect screen(app).contains("Not saved") == (foreign is not none)
        }
      }

      if foreign is some(kept) { expect read_save() == kept }
    }

    app.type_text(["", "w", "q"][rng.below(3)])
    stop(app, End.all[rng.below(End.all.size)])
    wait(1s)
    if foreign is some(kept) { expect read_save() == kept }
    app.signal(:kill)
  })
}

test "a kill, a power cut or a failing disk at any moment leaves a save that opens" {
  set_time_limit(120s)
  on_machine(files: [(save_name, fresh_save())], () => {
    simulate(() => {
      app = start_command(usual_arguments, has_terminal: true)
      app.type_text("  ")
      wait(400ms)
      app.type_text("  ")
      app.signal(:term)
      _ = app.wait_for_exit(10s)
    })

    expect saved_blocks() <= 4
  })
}
