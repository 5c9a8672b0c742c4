import random
import ./solutions

// A game with two blocks laid, and a trial of them in which every tick panics.
pub fn broken() -> Game {
  var state = Game.new()
  for _ in 0..2 { state.act(:build(:change(:lay))) }
  Game { ..state, trial: trial.broken(state.design()) }
}

// A plain history: every design so far with the bay that changed to make it, and a place in them.
data Timeline { versions: List<(List<Bay>, Size?)>, at: Size = 0 }

test "undo and redo agree with a plain list of versions for each gorge" (seed: u32) {
  var rng = random.new(seed), state = Game.new()
  var timelines = state.designs.map(design => Timeline { versions: [(design.bays, none)] })
  others = [
    Action.left,
    :right,
    :build(:clear),
    :build(:mirror(:left)),
    :build(:mirror(:right)),
    :go_on,
    :restore,
    :restore,
    :next_gorge,
    :previous_gorge,
  ]
  for _ in 0..120 {
    action: Action = match rng.below(3) {
      0 => :build(
        :change(if rng.chance(0.4) { :lay } else { Change.all[rng.below(Change.all.size)] })
      )
      1 => :build(:travel(if rng.chance(0.6) { :undo } else { :redo }))
      else => others[rng.below(others.size)]
    }

    (level, cursor, is_up) = (state.level, state.cursor, state.trial is none)
    state.act(action)
    edit line = timelines[level]
    bays = state.designs[level].bays
    if action is :build(:travel(way)) and is_up {
      changed = if way is :undo { line.at } else { line.at + 1 }
      is_possible = 1 <= changed < line.versions.size
      expect is_possible == (state.notice is none)
      expect state.cursor == if is_possible { line.versions[changed].1 else cursor } else { cursor }
      if is_possible {
        line.at = if way is :undo { changed - 1 } else { changed }
      }
    } else if is_up and bays != line.versions[line.at].0 {
      line.at += 1
      line.versions.truncate(line.at)
      line.versions.push((bays, if action is :build(:change(_)) { cursor } else { none }))
    }

    expect state.designs.map(design => design.bays)
      == timelines.map(kept => kept.versions[kept.at].0)
  }
}

test "a long history can be undone to the start, and redone to the end" {
  var state = Game.new()
  for step in 0..20_001 {
    state.act(:build(:change(if step % 2 == 0 { :raise } else { :lower })))
  }

  for (way, base) in [(Way.undo, 15), (:redo, 16)] {
    for _ in 0..20_001 { state.act(:build(:travel(way))) }
    expect state.notice is none and state.design().bays[0].base == base
    state.act(:build(:travel(way)))
    expect state.notice is not none
  }
}

test "each notice that there's nothing to do reads in full at 80 columns, after the margin" {
  expect each(NothingToDo.all).message.char_count() < 80
}

test "a bridge is never shown as falling short at any moment of its trial" {
  level = each(0..8)
  fresh = Game.new()
  var designs = copy fresh.designs
  designs[level] = solutions.bridge(level)
  var state = Game.resume(designs, fresh.bests, level)
  for action in [Action.go_on, :restore, :go_on] {
    state.act(action)
    while state.is_moving() {
      expect state.shortfall() is none and state.trial?.verdict.stands() == true
      state.tick()
    }

    expect state.shortfall() is none and state.bests[level] is not none
  }
}
