// What the player has built in one gorge, and the changes that they can make to it.
import ./gorge { Gorge, ceiling, lowest_base }
import ./refusals { Refusal }

pub const min_depth = 2
const usual_depth = 3

// `base` is the top of the scaffolding, which is where the block's underside rests. `depth` is the
// block's, or 0 if none has been laid, and `ballast` is piled on top of it.
pub data Bay { base: Int, depth: Size = 0, ballast: Size = 0 }

pub fn Bay.is_laid(self) -> Bool { @depth > 0 }
pub fn Bay.can_be_thinned(self) -> Bool { @depth > min_depth }
pub fn Bay.top(self) -> Int { @base + @depth + @ballast }

pub type Change = lay | lift_off | raise | lower | thicken | thin | add_ballast | remove_ballast

// With an odd number of bays, the middle one is in neither half.
pub type Half = left | right

// The rules of building that a row of bays can break.
pub type Limit = water | mast | stone | ballast | crane | thinness

pub type Design { pub readonly gorge: Gorge, pub readonly bays: List<Bay> }
  // No design holds more stone or ballast than its gorge provides.
  claim @bays.sum(bay => bay.depth) <= @gorge.stone
  claim @bays.sum(bay => bay.ballast) <= @gorge.ballast

  // The bays span the gorge, and each stays clear of the ships and within the crane's reach.
  claim @bays.size == @gorge.scaffold.size
  claim every at, bay in @bays {
    @gorge.headroom(at) <= bay.base and bay.base + bay.depth + bay.ballast <= ceiling
  }

  claim every bay in @bays { bay.base >= lowest_base }

  // There are no slivers, and no ballast without a block under it.
  claim every bay in @bays {
    bay.depth >= min_depth or (bay.depth == 0 and bay.ballast == 0)
  }

// Bare scaffolding.
pub fn Design.new(take gorge: Gorge) -> Design {
  require every at, base in gorge.scaffold { gorge.headroom(at) <= base <= ceiling }

  Design { bays: gorge.scaffold.map(base => Bay { base }), gorge }
}

// The rules of building, which are Design's claims.
pub spec fn is_buildable(gorge: Gorge, bays: [Bay]) -> Bool {
  bays.size == gorge.scaffold.size
    and bays.sum(bay => bay.depth) <= gorge.stone
    and bays.sum(bay => bay.ballast) <= gorge.ballast
    and every at, bay in bays {
      gorge.headroom(at) <= bay.base
        and bay.base + bay.depth + bay.ballast <= ceiling
        and (bay.depth >= min_depth or (bay.depth == 0 and bay.ballast == 0))
    }
}

// The one check of those rules, for numbers of any size. If several limits are broken, the order
// here decides which the player is told of.
fn broken_limit(gorge: Gorge, bays: [Bay]) -> Limit? {
  require bays.size == gorge.scaffold.size

  claim never panics
  claim (result is none) == is_buildable(gorge, bays)

  if bays.any(bay => bay.base < lowest_base) { return :water }
  for at, bay in bays {
    if bay.base < gorge.headroom(at) { return :mast }
  }

  if bays.sum(bay => bay.depth) > gorge.stone { return :stone }
  if bays.sum(bay => bay.ballast) > gorge.ballast { return :ballast }
  if bays.any(bay => bay.base > ceiling or bay.top() > ceiling) { return :crane }
  if bays.any(bay => bay.depth < min_depth and bay.depth + bay.ballast > 0) { return :thinness }
  none
}

// For bays that come from outside.
pub fn Design.of(gorge: Gorge, bays: [Bay]) -> Design? {
  claim never panics
  claim (result is not none) == is_buildable(gorge, bays)
  claim if result is some(design) { identical(design.gorge, gorge) and design.bays == bays }

  if bays.size != gorge.scaffold.size or broken_limit(gorge, bays) is not none { return none }
  Design { gorge, bays }
}

pub fn Design.stone_left(self) -> Int {
  claim result + @bays.sum(bay => bay.depth) == @gorge.stone

  @gorge.stone - @bays.sum(bay => bay.depth)
}

pub fn Design.ballast_left(self) -> Int {
  claim result + @bays.sum(bay => bay.ballast) == @gorge.ballast

  @gorge.ballast - @bays.sum(bay => bay.ballast)
}

// Fails with a Refusal. Laying a block where there is one changes nothing.
pub fn Design.apply(edit self, at: Size, change: Change) {
  require at < @bays.size

  claim if fails { identical(self, old self) }
  claim identical(@gorge, old @gorge) and @bays == (old @bays).with_item_at(at, @bays[at])

  // Whatever is there can be taken off, and what's off counts as left.
  spec was = old @bays[at]
  claim if change is :lift_off { @bays[at] == Bay { base: was.base } }
  claim if change is :thin and was.depth > min_depth {
    @bays[at] == Bay { ..was, depth: was.depth - 1 }
  }

  claim if change is :remove_ballast and was.ballast > 0 {
    @bays[at] == Bay { ..was, ballast: was.ballast - 1 }
  }

  // A bay can be moved anywhere between the ships and the crane's reach, with all that's on it.
  spec height = was.base + was.depth + was.ballast
  claim if change is :raise and height < ceiling { @bays[at] == Bay { ..was, base: was.base + 1 } }
  claim if change is :lower and was.base > @gorge.headroom(at) {
    @bays[at] == Bay { ..was, base: was.base - 1 }
  }

  // The supplies can be used to the last measure, wherever the crane can reach.
  spec stone = (old self).stone_left()
  spec ballast = (old self).ballast_left()
  spec has_room = was.depth > 0 and height < ceiling
  claim if change is :thicken and has_room and stone > 0 {
    @bays[at] == Bay { ..was, depth: was.depth + 1 }
  }

  claim if change is :add_ballast and has_room and ballast > 0 {
    @bays[at] == Bay { ..was, ballast: was.ballast + 1 }
  }

  claim if change is :lay and was.depth > 0 { succeeds and @bays[at] == was }
  claim if change is :lay and height + usual_depth <= ceiling and stone >= min_depth {
    @bays[at].depth > 0 and @bays[at].base == was.base and @bays[at].ballast == was.ballast
  }

  before = @bays[at]
  new_depth = @new_block_depth()
  after = changed(before, change, new_depth) catch :no_block {
    can_lay = broken_limit(@gorge, @bays_with(at, Bay { ..before, depth: new_depth })) is none
    fail if can_lay { Refusal.no_block_with_advice } else { Refusal.no_block }
  }

  bays = @bays_with(at, after)
  if broken_limit(@gorge, bays) is some(limit) { fail refusals.for_change(self, at, limit) }
  @bays = bays
}

fn Design.bays_with(self, at: Size, bay: Bay) -> List<Bay> {
  require at < @bays.size

  var bays = copy @bays
  bays[at] = bay
  bays
}

// One half and any middle bay as they are, and that half again in reverse in place of the other.
pub spec fn mirror_image(bays: [Bay], from: Half) -> [Bay] {
  half = bays.size / 2
  match from {
    :left => bays[..bays.size - half] + bays[..half].reversed()
    :right => bays[bays.size - half..].reversed() + bays[half..]
  }
}

// This design with one half copied onto the other. Fails with a Refusal if the copy doesn't fit,
// which it may not even with supplies to spare, since a ship needn't be in the middle.
pub fn Design.mirrored(self, from: Half) -> Design {
  spec image = mirror_image(@bays, from)
  claim never panics
  claim succeeds == is_buildable(@gorge, image)
  claim if succeeds { identical(result.gorge, @gorge) and result.bays == image }

  bays = List.filled_by(@bays.size, at => {
    twin = @bays.size - 1 - at
    @bays[if from is :left { min(at, twin) } else { max(at, twin) }]
  })

  prove bays == image
  if broken_limit(@gorge, bays) is some(limit) { fail refusals.for_copy(@gorge, bays, limit) }
  Design { gorge: @gorge, bays }
}

// A new block has the usual depth only if the gorge's whole supply would fill every bay at that
// depth, and what's left of it would still fill every empty one. Otherwise it's cut thin.
fn Design.new_block_depth(self) -> Size {
  empty_bays = @bays.count(bay => not bay.is_laid())
  is_plentiful = @gorge.stone >= usual_depth * @bays.size
  if is_plentiful and @stone_left() >= usual_depth * empty_bays { usual_depth } else { min_depth }
}

fn changed(bay: Bay, change: Change, new_depth: Size) -> Bay {
  match change {
    :raise => Bay { ..bay, base: bay.base + 1 }
    :lower => Bay { ..bay, base: bay.base - 1 }
    :lay if bay.is_laid() => bay
    :lay => Bay { ..bay, depth: new_depth }
    _ if not bay.is_laid() => fail Refusal.no_block
    :lift_off => Bay { base: bay.base }
    :thicken => Bay { ..bay, depth: bay.depth + 1 }
    :thin => Bay { ..bay, depth: bay.depth - 1 }
    :add_ballast => Bay { ..bay, ballast: bay.ballast + 1 }
    :remove_ballast if bay.ballast == 0 => fail Refusal.bare
    :remove_ballast => Bay { ..bay, ballast: bay.ballast - 1 }
  }
}
