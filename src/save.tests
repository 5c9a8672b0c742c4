import random
import ./arch
import ./design { Change }
import ./game { Action }
import ./model
import ./solutions

fn reopen(contents: [u8]) -> Game { Save.decode(contents).resume() }

// Every gorge has its bridge as both its design and its best.
pub fn finished() -> Save {
  Save {
    level: 7,
    gorges: List.filled_by(8, level => {
      bays = solutions.bridge(level).bays
      Work { design: bays, best: bays }
    }),
  }
}

test "any game reopens with the same designs and bests, at the first bay with no history" (
  seed: u32,
) {
  set_time_limit(120s)
  var rng = random.new(seed), state = Game.new()
  others = [Action.left, :next_gorge, :previous_gorge, :build(:travel(:undo)), :build(:recall_best)]
  for _ in 0..3 {
    state.act(:restore)
    for _ in 0..12 { state.act(:build(:change(:lay))) }
    for _ in 0..rng.below(4) {
      state.act(others[rng.below(others.size)])
      state.act(:build(:change(Change.all[rng.below(Change.all.size)])))
    }

    state.act(:go_on)
    for _ in 0..40 { state.tick() }
  }

  again = reopen(Save.of(state).encode())
  expect again.designs == state.designs and again.bests == state.bests
  expect again.level == state.level and again.cursor == 0 and again.trial is none
  expect again.histories == Game.new().histories
}

test "each best gets its percentage from its design" {
  for best in finished().resume().bests {
    some(kept) = best else panic("a best was lost")
    rows = List.filled_by(kept.design.gorge.span() + 1, x => {
      cart = arch.Cart { weight: kept.design.gorge.cart else 0, x }
      model.joints(kept.design, cart) else panic("a bridge has no gap")
    })

    expect model.has_margin(rows, kept.margin)
  }
}

test "a save that's cut short anywhere, or is something else, is refused" {
  whole = Save.of(Game.new()).encode()
  for size in 0..whole.size by 7 { expect reopen(whole.bytes[..size]) fails Flaw.not_a_save }
  expect reopen(
    each("hello", "\{}", "{whole}x", whole.replace("depth", "dept"))
  ) fails Flaw.not_a_save
}

test "a save has to have each gorge, and be in one of them" {
  whole = finished()
  expect Save { ..whole, level: 8 }.resume() fails Flaw.wrong_gorges
  expect Save { level: 0, gorges: whole.gorges[1..] }.resume() fails Flaw.wrong_gorges
  expect Save { ..whole, gorges: whole.gorges.reversed() }.resume() fails Flaw.bad_design
}

// Each of these is put in the sixth bay of the first gorge, under which a mast reaches 23. The
// other bays have 33 measures of stone, and the first has 6 of the 12 measures of ballast.
const bays_and_verdicts: List<(Bay, Bool)> = [
  (Bay { base: 23, depth: 13 }, true),
  (Bay { base: 23, depth: 14 }, false),
  (Bay { base: 22, depth: 3 }, false),
  (Bay { base: 23, depth: 2, ballast: 6 }, true),
  (Bay { base: 23, depth: 2, ballast: 7 }, false),
  (Bay { base: 33, depth: 2, ballast: 2 }, false),
  (Bay { base: 36 }, true),
  (Bay { base: 37 }, false),
  (Bay { base: 26, depth: 1 }, false),
  (Bay { base: 26, ballast: 1 }, false),
  (Bay { base: Int.max_value(), depth: 1 << 56, ballast: 1 << 56 }, false),
  (Bay { base: Int.min_value(), depth: 3 }, false),
]

test "a design is refused just if it breaks a rule of building" {
  (bay, is_allowed) = bays_and_verdicts[each(0..bays_and_verdicts.size)]
  var edited = Save.of(Game.new())
  var bays = solutions.as_laid(0).bays
  bays[0].ballast = 6
  bays[5] = bay
  edited.gorges[0].design = bays
  if is_allowed {
    expect reopen(edited.encode()).designs[0].bays == bays
  } else {
    expect reopen(edited.encode()) fails Flaw.bad_design
  }
}

test "neither a design nor a best can have more stone than the gorge provides" {
  var bays = List.filled_by(12, at => Bay { base: gorges.all[0].scaffold[at], depth: 4 })
  var edited = finished()
  edited.gorges[0] = Work { design: bays, best: bays }
  expect edited.resume().designs[0].stone_left() == 0

  bays[0].depth += 1
  if each(true, false) { edited.gorges[0].design = bays } else { edited.gorges[0].best = bays }
  expect edited.resume() fails Flaw.bad_design
}

test "a best that has a gap, falls by itself or falls under the cart is refused" {
  level = each(1..8)
  var edited = finished()
  edited.gorges[level].best =
    each(solutions.as_laid(level).bays, Design.new(gorges.all[level]).bays)
  expect edited.resume() fails Flaw.bad_best
}
