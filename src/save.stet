// What's kept between runs, and the checks that it has to pass to become a game again.
import json { Json }
import ./bridge { Bridge }
import ./design { Bay, Design }
import ./game { Game }
import ./gorges

// A best's percentage isn't kept, so that it can only come from the design.
pub data Work { design: List<Bay>, best: List<Bay>? = none }

// `level` counts from 0.
pub data Save { level: Size, gorges: List<Work> }
pub Save is Json { is_saved = true }

pub table Flaw | message: LogLine {
  not_a_save   | "it's damaged, or isn't a save of this game"
  wrong_gorges | "its gorges aren't this game's"
  bad_design   | "a design in it breaks a rule of building"
  bad_best     | "a best in it isn't a bridge"
}

pub spec fn Save.describes(self, state: Game) -> Bool {
  @level == state.level and @gorges.size == state.designs.size and every level, work in @gorges {
    work.design == state.designs[level].bays and work.best == state.bests[level]?.design.bays
  }
}

pub fn Save.of(state: Game) -> Save {
  claim result.describes(state)

  Save {
    level: state.level,
    gorges: List.filled_by(state.designs.size, level => Work {
      design: state.designs[level].bays,
      best: state.bests[level]?.design.bays,
    }),
  }
}

// Fails with a Flaw.
pub fn Save.resume(self) -> Game {
  claim if succeeds {
    @describes(result) and result.trial is none and result.cursor == 0
  }

  // The game never refuses a save that it made.
  claim every state: Game {
    if @describes(state) { succeeds }
  }

  if @gorges.size != gorges.all.size or @level >= @gorges.size { fail Flaw.wrong_gorges }
  var designs = List<Design>(), bests = List<Bridge?>()
  for level, work in @gorges {
    designs.push(design_in(level, work.design))
    bests.push(if work.best is some(bays) { bridge_in(level, bays) } else { none })
  }

  Game.resume(designs, bests, @level)
}

fn design_in(level: Size, bays: [Bay]) -> Design {
  Design.of(gorges.all[level], bays) else fail Flaw.bad_design
}

fn bridge_in(level: Size, bays: [Bay]) -> Bridge {
  Bridge.of(design_in(level, bays)) else fail Flaw.bad_best
}

pub fn Save.encode(self) -> Text {
  claim json.spells(result, self)

  json.encode(self)
}

// Fails with a Flaw.
pub fn Save.decode(contents: [u8]) -> Save {
  claim every saved: Save {
    if json.spells(contents, saved) { succeeds and result == saved }
  }

  json.decode_saved<Save>(contents) catch _ { fail Flaw.not_a_save }
}
