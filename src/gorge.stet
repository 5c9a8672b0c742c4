// A gorge is one level of the game.
//
// The span is divided into bays, each of which holds one block. Heights are counted from the bottom
// of the screen, and a bay is `bay_width` of the same units wide. Weights and supplies are counted
// in measures: one measure of stone or of ballast fills a bay one unit deep.
import ./plane { Point }

pub const bay_width = 4
pub const water_level = 4
pub const lowest_base = 8
pub const ceiling = 36

// These limits keep the solver's numbers from overflowing.
pub const max_bays = 32
pub type CartWeight = Int where 0 <= it <= 1000
type Bank = Int where 0 <= it <= ceiling

// A ship whose mast has to pass under the bays from `first` to `last`.
pub data Ship { first: Size, last: Size, mast: Int } where mast >= lowest_base

pub data Gorge {
  name: Text,
  advice: Text,
  left_bank: Bank,
  right_bank: Bank,
  scaffold: List<Int>,  // the height that the timber starts at, in each bay
  ships: List<Ship>,
  stone: Size,
  ballast: Size,
  cart: CartWeight? = none,  // its weight
} where 3 <= scaffold.size <= max_bays

pub fn Gorge.span(self) -> Int { @scaffold.size * bay_width }

pub fn Gorge.is_cliff_top(self, point: Point) -> Bool {
  point == Point { x: 0.0, y: F64(@left_bank) }
    or point == Point { x: F64(@span()), y: F64(@right_bank) }
}

// The lowest that the underside of a bay's block may be, measured at its middle.
pub fn Gorge.headroom(self, bay: Size) -> Int {
  claim result >= lowest_base
  claim every ship in @ships {
    if ship.first <= bay <= ship.last { result >= ship.mast }
  }

  claim result == lowest_base
    or any ship in @ships { ship.first <= bay <= ship.last and result == ship.mast }

  @ships.filter(ship => ship.first <= bay <= ship.last).map(ship => ship.mast).max()
    else lowest_base
}
