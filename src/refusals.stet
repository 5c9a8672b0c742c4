// What the player is told when a design can't be changed as they asked.
import ./design { Bay, Design, Limit }
import ./gorge { Gorge, ceiling }

// A name that ends in `_with_advice` is the same refusal as the one above it, for when its advice
// can be followed (rule 12).
pub table Refusal           | message: Str {
  no_block                  | "There's no block here yet."
  no_block_with_advice      | "There's no block here yet. Space lays one."
  no_stone                  | "Not enough stone. The supply is used up."
  no_stone_with_advice      | "Not enough stone. Thin another block to get some back."
  no_ballast                | "No ballast left. The supply is used up."
  no_ballast_with_advice    | "No ballast left. Take some off another block."
  bare                      | "There's no ballast on this block."
  too_thin                  | "A block can't be cut any thinner."
  too_high                  | "The crane can't reach any higher."
  too_low                   | "Any lower, and it would be in the way of the ships."
  near_water                | "Any lower, and it would be too near the water."
  copy_too_low              | "The copy would be in a ship's way, and the crane can't reach any higher."
  copy_too_low_with_advice  | "The copy would be in a ship's way. Raise the half that you're copying."
  copy_no_stone_thin_half   | "Not enough stone for the copy. Thin the half that you're copying."
  copy_no_stone_thin_middle | "Not enough stone for the copy. Thin the middle block."
  copy_no_ballast           | "Not enough ballast for the copy. Take some off the half that you're copying."
}

// For a change to this bay that would break the limit.
pub fn for_change(design: Design, at: Size, limit: Limit) -> Refusal {
  require at < design.bays.size

  others = design.bays[..at] + design.bays[at + 1..]
  match limit {
    :water => :near_water
    :mast => :too_low
    :stone if others.any(bay => bay.can_be_thinned()) => :no_stone_with_advice
    :stone => :no_stone
    :ballast if others.any(bay => bay.ballast > 0) => :no_ballast_with_advice
    :ballast => :no_ballast
    :crane => :too_high
    :thinness => :too_thin
  }
}

// For a mirror image that would break the limit.
pub fn for_copy(gorge: Gorge, image: [Bay], limit: Limit) -> Refusal {
  match limit {
    :mast if can_raise_from_mast(gorge, image) => :copy_too_low_with_advice
    :mast => :copy_too_low
    // Every gorge has the stone for the thinnest ring, so the excess is in the half or the middle.
    :stone if image[..image.size / 2].any(bay => bay.can_be_thinned()) => :copy_no_stone_thin_half
    :stone => :copy_no_stone_thin_middle
    :ballast => :copy_no_ballast
    :water | :crane | :thinness => panic("a bay that keeps these limits has a copy that does")
  }
}

// Whether the crane could raise any bay that's in a ship's way.
fn can_raise_from_mast(gorge: Gorge, bays: [Bay]) -> Bool {
  for at, bay in bays {
    if bay.base < gorge.headroom(at) and bay.top() < ceiling { return true }
  }

  false
}
