// One way to bridge each gorge, for other tests to build.
import ./design { Change, Design }
import ./gorges

data Plan { bases: List<Int>, depths: List<Int>, ballast: List<Int> }

const plans: List<Plan> = [
  Plan {
    bases: [15, 19, 22, 24, 25, 26, 26, 25, 24, 22, 19, 15],
    depths: [3; 12],
    ballast: [0; 12],
  },
  Plan {
    bases: [14, 17, 20, 23, 26, 28, 30, 28, 26, 23, 20, 17, 14],
    depths: [3; 13],
    ballast: [0, 0, 0, 0, 0, 3, 3, 3, 0, 0, 0, 0, 0],
  },
  Plan {
    bases: [18, 22, 25, 27, 29, 29, 30, 29, 28, 26, 23, 20, 16, 11],
    depths: [3; 14],
    ballast: [0; 14],
  },
  Plan {
    bases: [10, 15, 19, 23, 26, 28, 30, 31, 31, 31, 30, 28, 26, 23, 19],
    depths: [2; 15],
    ballast: [0; 15],
  },
  Plan {
    bases: [16, 20, 23, 25, 27, 28, 29, 29, 28, 27, 25, 23, 20, 16],
    depths: [4, 3, 3, 4, 3, 4, 4, 3, 4, 5, 4, 4, 3, 4],
    ballast: [0, 4, 0, 3, 1, 4, 3, 4, 3, 4, 2, 2, 0, 0],
  },
  Plan {
    bases: [15, 22, 26, 28, 29, 30, 30, 30, 30, 30, 30, 29, 28, 26, 22, 15],
    depths: [5, 3, 2, 2, 2, 2, 2, 2, 2, 2, 2, 2, 2, 2, 3, 5],
    ballast: [0, 10, 8, 0, 0, 0, 0, 0, 0, 0, 0, 0, 0, 8, 10, 0],
  },
  Plan {
    bases: [11, 16, 21, 25, 27, 28, 29, 30, 30, 30, 29, 28, 26, 23, 20],
    depths: [5, 4, 3, 2, 3, 3, 3, 3, 3, 3, 3, 3, 3, 3, 4],
    ballast: [0, 2, 8, 8, 6, 2, 2, 2, 2, 0, 4, 3, 0, 1, 0],
  },
  Plan {
    bases: [17, 21, 24, 26, 28, 29, 30, 30, 30, 29, 28, 26, 24, 21, 17, 12],
    depths: [4, 3, 3, 3, 3, 3, 3, 3, 2, 3, 3, 3, 3, 3, 2, 4],
    ballast: [0, 1, 8, 3, 5, 4, 3, 3, 4, 4, 5, 7, 7, 9, 1, 0],
  },
]

// A block in every bay, on the scaffolding as the gorge provides it.
pub fn as_laid(level: Size) -> Design {
  var design = Design.new(gorges.all[level])
  for at in 0..design.bays.size { design.apply(at, :lay) }
  design
}

// The changes that turn `as_laid` into a bridge. Thinning comes first, to free the stone.
pub fn changes(level: Size) -> List<(Size, Change)> {
  plan = plans[level]
  start = as_laid(level)
  var steps = List<(Size, Change)>()
  for at, bay in start.bays {
    steps.grow_by(max(bay.depth - plan.depths[at], 0), (at, :thin))
  }

  for at, bay in start.bays {
    steps.grow_by(max(bay.base - plan.bases[at], 0), (at, :lower))
    steps.grow_by(max(plan.bases[at] - bay.base, 0), (at, :raise))
    steps.grow_by(max(plan.depths[at] - bay.depth, 0), (at, :thicken))
    steps.grow_by(plan.ballast[at], (at, :add_ballast))
  }

  steps
}

pub fn bridge(level: Size) -> Design {
  var design = as_laid(level)
  for (at, change) in changes(level) { design.apply(at, change) }
  design
}
