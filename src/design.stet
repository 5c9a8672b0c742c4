// What the player has built in one gorge, and the changes that they can make to it.
import ./gorge { Gorge, ceiling, lowest_base }

pub const min_depth = 2
const usual_depth = 3

// `base` is the top of the scaffolding, which is where the block's underside rests. `depth` is the
// block's, or 0 if none has been laid, and `ballast` is piled on top of it.
pub data Bay { base: Int, depth: Size = 0, ballast: Size = 0 }

pub fn Bay.is_laid(self) -> Bool { @depth > 0 }
fn Bay.can_be_thinned(self) -> Bool { @depth > min_depth }
pub fn Bay.top(self) -> Int { @base + @depth + @ballast }

pub type Change = lay | lift_off | raise | lower | thicken | thin | add_ballast | remove_ballast

// With an odd number of bays, the middle one is in neither half.
pub type Half = left | right

// Some refusals have a second form, for when their advice couldn't be followed.
pub table Refusal | message: Str {
  no_block        | "There's no block here yet. Space lays one."
  cannot_lay      | "There's no block here yet."
  no_stone        | "Not enough stone. Thin another block to get some back."
  stone_spent     | "Not enough stone. The supply is used up."
  no_ballast      | "No ballast left. Take some off another block."
  ballast_spent   | "No ballast left. The supply is used up."
  bare            | "There's no ballast on this block."
  too_thin        | "A block can't be cut any thinner."
  too_high        | "The crane can't reach any higher."
  too_low         | "Any lower, and it would be in the way of the ships."
  near_water      | "Any lower, and it would be too near the water."
  copy_too_low    | "The copy would be in a ship's way. Raise the half that you're copying."
  copy_stuck_low  | "The copy would be in a ship's way, and the crane can't reach any higher."
  copy_no_stone   | "Not enough stone for the copy. Thin the half that you're copying."
  thick_middle    | "Not enough stone for the copy. Thin the middle block."
  copy_no_ballast | "Not enough ballast for the copy. Take some off the half that you're copying."
}

pub type Design { pub readonly gorge: Gorge, pub readonly bays: List<Bay> }
  // No design holds more stone or ballast than its gorge provides.
  claim @bays.sum(bay => bay.depth) <= @gorge.stone
  claim @bays.sum(bay => bay.ballast) <= @gorge.ballast

  // The bays span the gorge, and each stays clear of the ships and within the crane's reach.
  claim @bays.size == @gorge.scaffold.size
  claim every at, bay in @bays {
    @gorge.headroom(at) <= bay.base and bay.base + bay.depth + bay.ballast <= ceiling
  }

  claim every bay in @bays { bay.base >= lowest_base }

  // There are no slivers, and no ballast without a block under it.
  claim every bay in @bays {
    bay.depth >= min_depth or (bay.depth == 0 and bay.ballast == 0)
  }

// Bare scaffolding.
pub fn Design.new(take gorge: Gorge) -> Design {
  require every at, base in gorge.scaffold { gorge.headroom(at) <= base <= ceiling }

  Design { bays: gorge.scaffold.map(base => Bay { base }), gorge }
}

// The rules of building, which are Design's claims.
pub spec fn is_buildable(gorge: Gorge, bays: [Bay]) -> Bool {
  bays.size == gorge.scaffold.size
    and bays.sum(bay => bay.depth) <= gorge.stone
    and bays.sum(bay => bay.ballast) <= gorge.ballast
    and every at, bay in bays {
      gorge.headroom(at) <= bay.base
        and bay.base + bay.depth + bay.ballast <= ceiling
        and (bay.depth >= min_depth or (bay.depth == 0 and bay.ballast == 0))
    }
}

// For bays that come from outside, whose numbers may be of any size.
pub fn Design.of(gorge: Gorge, bays: [Bay]) -> Design? {
  claim never panics
  claim (result is not none) == is_buildable(gorge, bays)
  claim if result is some(design) { identical(design.gorge, gorge) and design.bays == bays }

  if bays.size != gorge.scaffold.size { return none }
  for at, bay in bays {
    if bay.base < gorge.headroom(at) or bay.base > ceiling or bay.top() > ceiling { return none }
    if bay.depth < min_depth and bay.depth + bay.ballast > 0 { return none }
  }

  if bays.sum(bay => bay.depth) > gorge.stone { return none }
  if bays.sum(bay => bay.ballast) > gorge.ballast { return none }
  Design { gorge, bays }
}

pub fn Design.stone_left(self) -> Int {
  claim result + @bays.sum(bay => bay.depth) == @gorge.stone

  @gorge.stone - @bays.sum(bay => bay.depth)
}

pub fn Design.ballast_left(self) -> Int {
  claim result + @bays.sum(bay => bay.ballast) == @gorge.ballast

  @gorge.ballast - @bays.sum(bay => bay.ballast)
}

// Fails with a Refusal. Laying a block where there is one changes nothing.
pub fn Design.apply(edit self, at: Size, change: Change) {
  require at < @bays.size

  claim if fails { identical(self, old self) }
  claim identical(@gorge, old @gorge) and @bays == (old @bays).with_item_at(at, @bays[at])

  // Whatever is there can be taken off, and what's off counts as left.
  spec was = old @bays[at]
  claim if change is :lift_off { @bays[at] == Bay { base: was.base } }
  claim if change is :thin and was.depth > min_depth {
    @bays[at] == Bay { ..was, depth: was.depth - 1 }
  }

  claim if change is :remove_ballast and was.ballast > 0 {
    @bays[at] == Bay { ..was, ballast: was.ballast - 1 }
  }

  // A bay can be moved anywhere between the ships and the crane's reach, with all that's on it.
  spec height = was.base + was.depth + was.ballast
  claim if change is :raise and height < ceiling { @bays[at] == Bay { ..was, base: was.base + 1 } }
  claim if change is :lower and was.base > @gorge.headroom(at) {
    @bays[at] == Bay { ..was, base: was.base - 1 }
  }

  // The supplies can be used to the last measure, wherever the crane can reach.
  spec stone = (old self).stone_left()
  spec ballast = (old self).ballast_left()
  spec has_room = was.depth > 0 and height < ceiling
  claim if change is :thicken and has_room and stone > 0 {
    @bays[at] == Bay { ..was, depth: was.depth + 1 }
  }

  claim if change is :add_ballast and has_room and ballast > 0 {
    @bays[at] == Bay { ..was, ballast: was.ballast + 1 }
  }

  claim if change is :lay and was.depth > 0 { succeeds and @bays[at] == was }
  claim if change is :lay and height + usual_depth <= ceiling and stone >= min_depth {
    @bays[at].depth > 0 and @bays[at].base == was.base and @bays[at].ballast == was.ballast
  }

  before = @bays[at]
  new_depth = @new_block_depth()
  after = changed(before, change, new_depth) catch :no_block {
    can_lay = @objection(at, Bay { ..before, depth: new_depth }) is none
    fail if can_lay { Refusal.no_block } else { Refusal.cannot_lay }
  }

  if @objection(at, after) is some(refusal) { fail refusal }
  @bays[at] = after
}

// Why this bay can't become `after`, if it can't.
fn Design.objection(self, at: Size, after: Bay) -> Refusal? {
  require at < @bays.size

  before = @bays[at]
  if after.depth - before.depth > @stone_left() {
    return if @has_other(at, bay => bay.can_be_thinned()) { :no_stone } else { :stone_spent }
  }

  if after.ballast - before.ballast > @ballast_left() {
    return if @has_other(at, bay => bay.ballast > 0) { :no_ballast } else { :ballast_spent }
  }

  if after.top() > ceiling { return :too_high }
  if after.base < lowest_base { return :near_water }
  if after.base < @gorge.headroom(at) { return :too_low }
  none
}

fn Design.has_other(self, at: Size, is_wanted: fn(Bay) -> Bool) -> Bool {
  require at < @bays.size

  @bays[..at].any(is_wanted) or @bays[at + 1..].any(is_wanted)
}

// One half and any middle bay as they are, and that half again in reverse in place of the other.
pub spec fn mirror_image(bays: [Bay], from: Half) -> [Bay] {
  half = bays.size / 2
  match from {
    :left => bays[..bays.size - half] + bays[..half].reversed()
    :right => bays[bays.size - half..].reversed() + bays[half..]
  }
}

// This design with one half copied onto the other. Fails with a Refusal if the copy doesn't fit,
// which it may not even with supplies to spare, since a ship needn't be in the middle.
pub fn Design.mirrored(self, from: Half) -> Design {
  spec image = mirror_image(@bays, from)
  claim never panics
  claim succeeds == is_buildable(@gorge, image)
  claim if succeeds { identical(result.gorge, @gorge) and result.bays == image }

  bays = List.filled_by(@bays.size, at => {
    twin = @bays.size - 1 - at
    @bays[if from is :left { min(at, twin) } else { max(at, twin) }]
  })

  prove bays == image
  var is_stuck_low = false
  for at, bay in bays {
    if bay.base < @gorge.headroom(at) {
      if bay.top() < ceiling { fail Refusal.copy_too_low }
      is_stuck_low = true
    }
  }

  if is_stuck_low { fail Refusal.copy_stuck_low }

  // Every gorge has the stone for the thinnest ring, so the excess is in the half or the middle.
  if bays.sum(bay => bay.depth) > @gorge.stone {
    can_thin_half = bays[..bays.size / 2].any(bay => bay.can_be_thinned())
    fail if can_thin_half { Refusal.copy_no_stone } else { Refusal.thick_middle }
  }

  if bays.sum(bay => bay.ballast) > @gorge.ballast { fail Refusal.copy_no_ballast }
  Design { gorge: @gorge, bays }
}

// A new block is cut thin if there isn't the stone to fill every empty bay at the usual depth.
fn Design.new_block_depth(self) -> Size {
  empty_bays = @bays.count(bay => not bay.is_laid())
  is_plentiful = @gorge.stone >= usual_depth * @bays.size
  if is_plentiful and @stone_left() >= usual_depth * empty_bays { usual_depth } else { min_depth }
}

fn changed(bay: Bay, change: Change, new_depth: Size) -> Bay {
  match change {
    :raise => Bay { ..bay, base: bay.base + 1 }
    :lower => Bay { ..bay, base: bay.base - 1 }
    :lay if bay.is_laid() => bay
    :lay => Bay { ..bay, depth: new_depth }
    _ if not bay.is_laid() => fail Refusal.no_block
    :lift_off => Bay { base: bay.base }
    :thicken => Bay { ..bay, depth: bay.depth + 1 }
    :thin if not bay.can_be_thinned() => fail Refusal.too_thin
    :thin => Bay { ..bay, depth: bay.depth - 1 }
    :add_ballast => Bay { ..bay, ballast: bay.ballast + 1 }
    :remove_ballast if bay.ballast == 0 => fail Refusal.bare
    :remove_ballast => Bay { ..bay, ballast: bay.ballast - 1 }
  }
}
