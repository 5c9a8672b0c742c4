// What Game.act claims of each action, in terms of the game before it and after it. These say again
// what the code does, on purpose, so never call the one from the other.
part of game

// Every action leaves the gorges that the player isn't in as they were.
spec fn keeps_other_gorges(before: Game, after: Game) -> Bool {
  after.designs.size == before.designs.size and every level, kept in before.designs {
    if level != before.level {
      identical(after.designs[level], kept)
        and identical(after.histories[level], before.histories[level])
    }
  }
}

spec fn builds_nothing(before: Game, after: Game) -> Bool {
  identical(after.designs, before.designs) and identical(after.histories, before.histories)
}

// The player is in the same gorge, with the same bay selected.
spec fn keeps_place(before: Game, after: Game) -> Bool {
  after.level == before.level and after.cursor == before.cursor
}

// Within its gorge, a change to a bay changes only the selected one.
spec fn keeps_other_bays(before: Game, after: Game) -> Bool {
  every at, kept in before.design().bays {
    if at != before.cursor { after.designs[before.level].bays.get(at) == kept }
  }
}

// A key that changes the design is one step, and drops what could be redone. No other key is.
spec fn is_one_step(before: Game, after: Game, build: Build) -> Bool {
  (earlier, later) = (before.histories[before.level], after.histories[before.level])
  bay: Size? = if build is :change(_) { before.cursor } else { none }
  if after.design().bays == before.design().bays {
    identical(later, earlier)
  } else {
    leads(later.past, before.design(), bay, earlier.past) and later.future is none
  }
}

// Undo gives back the last step's design and selects its bay, and keeps this one to be redone. Redo
// does the same the other way.
spec fn travels(before: Game, after: Game, way: Way) -> Bool {
  (earlier, later) = (before.histories[before.level], after.histories[before.level])
  if earlier.toward(way) is some(step) {
    identical(after.design(), step.design)
      and after.cursor == (step.bay else before.cursor)
      and identical(later.toward(way), step.next)
      and leads(later.away_from(way), before.design(), step.bay, earlier.away_from(way))
  } else {
    identical(after.design(), before.design())
      and identical(later, earlier)
      and after.notice is not none
  }
}

// Clearing leaves the bare scaffolding.
spec fn clears(before: Game, after: Game) -> Bool {
  after.cursor == before.cursor
    and after.design().bays == before.design().gorge.scaffold.map(base => Bay { base })
}

// The best comes back exactly, if there is one.
spec fn recalls_best(before: Game, after: Game) -> Bool {
  wanted = if after.bests[after.level] is some(best) { best.design } else { before.design() }
  after.cursor == before.cursor and after.design().bays == wanted.bays
}

// Mirroring makes the whole copy if that's within the rules of building, and otherwise none of it.
// The player is told whenever it changes nothing.
spec fn mirrors(before: Game, after: Game, from: Half) -> Bool {
  was = before.design()
  image = mirror_image(was.bays, from)
  after.cursor == before.cursor
    and after.design().bays == (if is_buildable(was.gorge, image) { image } else { was.bays })
    and (after.notice is not none) == (after.design().bays == was.bays)
}

// Rule 8. Mirroring never alters the half that it copies from, or the middle bay.
spec fn keeps_copied_half(before: Game, after: Game, from: Half) -> Bool {
  every at, kept in before.design().bays {
    to_its_right = before.design().bays.size - 1 - at
    if (from is :left and at <= to_its_right) or (from is :right and at >= to_its_right) {
      after.design().bays.get(at) == kept
    }
  }
}

// Rebuilding never brings a fall's marks back, and keeps them for as long as it may.
spec fn keeps_marks_while_it_may(before: Game, after: Game) -> Bool {
  is_kept = may_be_marked(after.design(), after.bests[after.level])
  identical(after.last_fall, if is_kept { before.last_fall } else { none })
}

// A fall's figure and arrows don't belong on the best bridge, or where there's no block.
spec fn may_be_marked(design: Design, best: Bridge?) -> Bool {
  design.bays != best?.design.bays and any bay in design.bays { bay.depth > 0 }
}
