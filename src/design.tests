import random
import ./gorge { Ship }
import ./gorges

fn small_design(stone: Size) -> Design {
  Design.new(Gorge {
    name: "Test",
    advice: "",
    left_bank: 30,
    right_bank: 30,
    scaffold: [9, 32, 32, 9],
    ships: [Ship { first: 1, last: 2, mast: 31 }],
    stone,
    ballast: 2,
  })
}

test "blocks are cut thin when stone is short" {
  var design = small_design(12), scarce = small_design(11)
  design.apply(0, :lay)
  design.apply(0, :thicken)
  for at in 1..4 { design.apply(at, :lay) }
  expect design.bays.map(bay => Int(bay.depth)) == [4, 2, 3, 3]

  for at in 0..4 { scarce.apply(at, :lay) }
  expect scarce.bays.all(bay => bay.depth == 2) and scarce.stone_left() == 3
}

test "the supplies run out, and lifting a block off returns it and its ballast" {
  var design = small_design(3)
  for change in [Change.lay, :thicken, :add_ballast, :add_ballast] { design.apply(0, change) }
  expect design.apply(0, :thicken) fails Refusal.no_stone
  expect design.apply(1, :lay) fails Refusal.no_stone_with_advice
  expect design.apply(0, :add_ballast) fails Refusal.no_ballast

  design.apply(0, :lift_off)
  expect design.stone_left() == 3 and design.ballast_left() == 2
}

test "the arch stays above the mast and within the crane's reach" {
  var design = small_design(20)
  design.apply(1, :lower)
  expect design.apply(1, :lower) fails Refusal.too_low
  for change in [Change.lay, :raise, :raise] { design.apply(1, change) }
  expect design.apply(1, each(Change.raise, :thicken, :add_ballast)) fails Refusal.too_high
}

test "a change needs something to work on" {
  var design = small_design(8)
  expect design.apply(
    0,
    each(Change.thicken, :add_ballast, :lift_off),
  ) fails Refusal.no_block_with_advice
  design.apply(0, :lay)
  laid = copy design
  design.apply(0, :lay)
  expect design == laid
  expect design.apply(0, :thin) fails Refusal.too_thin
  expect design.apply(0, :remove_ballast) fails Refusal.bare
}

test "no changes leave a sliver, loose ballast or a block out of bounds" (
  steps: List<(u8, Change)>,
) {
  var design = small_design(12)
  for (choice, change) in steps {
    design.apply(choice % 4, change) catch _ {}
    for at, bay in design.bays {
      expect bay.depth >= 2 or (bay.depth == 0 and bay.ballast == 0)
      expect bay.base >= [8, 31, 31, 8][at] and bay.top() <= 36
    }
  }
}

test "mirroring copies blocks, ballast and empty bays, in place of what was there" {
  var design = small_design(12)
  for change in [Change.lay, :thicken, :raise, :add_ballast] { design.apply(0, change) }
  design.apply(1, :lower)
  design.apply(2, :lay)
  (first, second, third, last) = (
    Bay { base: 10, depth: 4, ballast: 1 },
    Bay { base: 31 },
    Bay { base: 32, depth: 2 },
    Bay { base: 9 },
  )
  expect design.mirrored(:left).bays == [first, second, second, first]
  expect design.mirrored(:right).bays == [last, third, third, last]
}

test "a copy can use the last of the supplies, with what it replaces, but no more" {
  var design = small_design(6)
  for at in [0, 3] {
    for change in [Change.lay, :add_ballast] { design.apply(at, change) }
  }

  design.apply(0, :thicken)
  expect design.mirrored(:left).stone_left() == 0 and design.mirrored(:left).ballast_left() == 0

  design.apply(0, :thicken)
  design.apply(0, :remove_ballast)
  design.apply(3, :add_ballast)
  expect design.mirrored(:left) fails Refusal.copy_no_stone_thin_half
  expect design.mirrored(:right) fails Refusal.copy_no_ballast
}

test "a copy can touch a mast that's off center, but can't go below it, even with no block" {
  (level, from, twin) = each((2, Half.left, 4), (6, Half.right, 10))
  var design = Design.new(gorges.all[level])
  while design.bays[twin].base > 26 { design.apply(twin, :lower) }
  expect design.mirrored(from).bays[design.bays.size - 1 - twin] == Bay { base: 26 }
  design.apply(twin, :lower)
  expect design.mirrored(from) fails Refusal.copy_too_low_with_advice
}

test "Space isn't suggested where there's no stone or no room for a block" {
  var scarce = small_design(3), high = small_design(12)
  scarce.apply(0, :lay)
  expect scarce.apply(1, :thicken) fails Refusal.no_block

  high.apply(1, :raise)
  expect high.apply(1, :thicken) fails Refusal.no_block_with_advice
  high.apply(1, :raise)
  expect high.apply(1, :thicken) fails Refusal.no_block
}

test "raising isn't suggested once the bay whose copy is too low is at the crane's reach" {
  var design = Design.new(gorges.all[3])
  design.apply(3, :lay)
  for _ in 0..10 { design.apply(3, :add_ballast) }
  for _ in 0..3 { design.apply(3, :raise) }
  for _ in 0..5 {
    expect design.mirrored(:left) fails Refusal.copy_too_low_with_advice
    design.apply(4, :raise)
  }

  expect design.mirrored(:left) fails Refusal.copy_too_low
}

// A few bays are changed a great deal, so that the supplies and the crane's reach run out.
fn drawn_design(edit rng: random.Rng) -> Design {
  var design = Design.new(gorges.all[rng.below(gorges.all.size)])
  size = design.bays.size
  for at in 0..[0, size / 2 + 1, size - 1, size][rng.below(4)] { design.apply(at, :lay) }
  for _ in 0..rng.below(6) {
    at = if rng.chance(0.3) { size / 2 } else { rng.below(size) }
    change = Change.all[rng.below(Change.all.size)]
    design.apply(at, :lay) catch _ {}
    for _ in 0..[1, 2, 70][rng.below(3)] {
      design.apply(at, change) catch _ {}
    }
  }

  design
}

fn Design.allows(self, at: Size, change: Change) -> Bool {
  var tried = copy self
  tried.apply(at, change) catch _ { return false }
  true
}

// The bays in this range where the change can be made.
fn Design.places_for(self, change: Change, start: Size, end: Size) -> List<Size> {
  List.filled_by(end - start, offset => Size(start + offset)).filter(at => @allows(at, change))
}

// Each piece of advice is read from the words that the player sees, and then tried.
fn check_change_advice(design: Design, at: Size, refusal: Refusal) {
  words = refusal.message
  size = design.bays.size
  if words.contains("no block here") {
    expect words.contains("Space lays one") == design.allows(at, :lay)
  } else if words.contains("Not enough stone") {
    expect words.contains("Thin another block")
      == design.places_for(:thin, 0, size).any(other => other != at)
    if words.contains("used up") { expect design.stone_left() == 0 }
  } else if words.contains("No ballast left") {
    expect words.contains("Take some off another block")
      == design.places_for(:remove_ballast, 0, size).any(other => other != at)
    expect design.ballast_left() == 0
  }
}

fn check_mirror_advice(design: Design, from: Half, refusal: Refusal) {
  words = refusal.message
  size = design.bays.size
  (start, end) = if from is :left { (0, size / 2) } else { (size - size / 2, size) }
  if words.contains("Not enough stone") {
    can_thin_half = not design.places_for(:thin, start, end).is_empty()
    expect words.contains("Thin the half") == can_thin_half
    expect words.contains("Thin the middle block") != can_thin_half
    expect can_thin_half or (size % 2 == 1 and design.allows(size / 2, :thin))
  } else if words.contains("Not enough ballast") {
    expect not design.places_for(:remove_ballast, start, end).is_empty()
  } else {
    // Only raising a bay whose copy is under a mast is any help.
    is_any_help = design.places_for(:raise, start, end)
      .any(at => design.bays[at].base < design.gorge.headroom(size - 1 - at))
    expect words.contains("Raise the half") == is_any_help
  }
}

test "a refusal gives its advice just when that can be followed" (seed: u32) {
  set_time_limit(120s)
  var rng = random.new(seed)
  for _ in 0..10 {
    design = drawn_design(edit rng)
    for at in 0..design.bays.size {
      for change in Change.all {
        var tried = copy design
        tried.apply(at, change) catch refusal { check_change_advice(design, at, refusal) }
      }
    }

    for from in Half.all {
      _ = design.mirrored(from) catch refusal {
        check_mirror_advice(design, from, refusal)
        continue
      }
    }
  }
}

test "in every bay of every gorge, a refusal names what's really in the way" {
  site = gorges.all[each(0..gorges.all.size)]
  for at in 0..site.scaffold.size {
    var design = Design.new(site)
    while design.allows(at, :lower) { design.apply(at, :lower) }
    base = design.bays[at].base
    is_on_mast = site.ships.any(ship => ship.first <= at <= ship.last and ship.mast == base)
    design.apply(at, :lower) catch refusal {
      expect refusal.message.contains("ship") == is_on_mast
      expect refusal.message.contains("water") == (base == 8)
    }

    for from in Half.all {
      _ = design.mirrored(from) catch refusal {
        last = site.scaffold.size - 1
        expect refusal.message.contains("ship") and site.ships.any(ship => {
          design.bays[last - ship.last..=last - ship.first].any(bay => bay.base < ship.mast)
        })

        continue
      }
    }
  }
}

test "every refusal reads in full at 80 columns, after the margin" {
  expect each(Refusal.all).message.char_count() < 80
}
