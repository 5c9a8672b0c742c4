// The run of gorges. solutions.tests has a bridge for each, so change the two together.
import ./gorge { Gorge, Ship }

pub const all: List<Gorge> = [
  Gorge {
    name: "Miller's Gap",
    advice: "Lay a block in every bay with Space, then pull the scaffolding with Enter.",
    left_bank: 17,
    right_bank: 17,
    scaffold: [15, 19, 22, 24, 25, 26, 26, 25, 24, 22, 19, 15],
    ships: [Ship { first: 5, last: 6, mast: 23 }],
    stone: 48,
    ballast: 12,
  },
  Gorge {
    name: "Abbot's Leap",
    advice: "The monks like a pointed arch. A point needs weight on it, or rounding off.",
    left_bank: 16,
    right_bank: 16,
    scaffold: [14, 17, 20, 23, 26, 28, 30, 28, 26, 23, 20, 17, 14],
    ships: [Ship { first: 6, last: 6, mast: 28 }],
    stone: 42,
    ballast: 16,
  },
  Gorge {
    name: "Limping Ford",
    advice: "Uneven banks. Where the arch bends sharply, it needs weight to match.",
    left_bank: 23,
    right_bank: 12,
    scaffold: [21, 23, 25, 26, 27, 27, 27, 27, 27, 26, 24, 21, 16, 10],
    ships: [Ship { first: 8, last: 9, mast: 26 }],
    stone: 44,
    ballast: 12,
  },
  Gorge {
    name: "Pauper's Reach",
    advice: "There's barely stone for the thinnest ring, so the shape has to be right.",
    left_bank: 14,
    right_bank: 20,
    scaffold: [12, 16, 19, 21, 23, 25, 27, 28, 28, 28, 28, 28, 27, 24, 19],
    ships: [Ship { first: 10, last: 11, mast: 28 }],
    stone: 31,
    ballast: 10,
  },
  Gorge {
    name: "Carter's Crossing",
    advice: "A cart has to cross. The heavier the arch, the less it will notice.",
    left_bank: 18,
    right_bank: 18,
    scaffold: [16, 20, 23, 25, 27, 28, 29, 29, 28, 27, 25, 23, 20, 16],
    ships: [Ship { first: 6, last: 7, mast: 25 }],
    stone: 52,
    ballast: 30,
    cart: 24,
  },
  Gorge {
    name: "Twin Masts",
    advice: "Two ships force broad shoulders. Load the shoulders, and keep the crown light.",
    left_bank: 16,
    right_bank: 16,
    scaffold: [15, 22, 26, 28, 29, 30, 30, 30, 30, 30, 30, 29, 28, 26, 22, 15],
    ships: [Ship { first: 2, last: 3, mast: 26 }, Ship { first: 12, last: 13, mast: 26 }],
    stone: 40,
    ballast: 36,
  },
  Gorge {
    name: "Quarry Road",
    advice: "The cart is climbing to the high bank. A flatter arch sways less.",
    left_bank: 13,
    right_bank: 22,
    scaffold: [11, 16, 21, 25, 27, 28, 29, 30, 30, 30, 29, 28, 26, 23, 20],
    ships: [Ship { first: 4, last: 5, mast: 26 }],
    stone: 48,
    ballast: 40,
    cart: 24,
  },
  Gorge {
    name: "The Devil's Toll",
    advice: "The widest gorge and the heaviest cart, with no stone to spare.",
    left_bank: 19,
    right_bank: 14,
    scaffold: [17, 21, 24, 26, 28, 29, 30, 30, 30, 29, 28, 26, 24, 21, 17, 12],
    ships: [Ship { first: 9, last: 10, mast: 27 }],
    stone: 48,
    ballast: 64,
    cart: 30,
  },
]
