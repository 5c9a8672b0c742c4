import ./arch { Cart }
import ./design { Design }
import ./gorge { bay_width }
import ./model
import ./solutions

// A cart between two joints is a blend of a cart at each, so it's enough to try the joints.
fn is_bridge(design: Design) -> Bool {
  weight = design.gorge.cart else return arch.judge(design, none).stands()
  for joint in 0..design.bays.size {
    if not arch.judge(design, Cart { weight, x: joint * bay_width }).stands() { return false }
  }

  true
}

test "every gorge can be bridged with the stone provided" {
  expect is_bridge(solutions.bridge(each(0..all.size)))
}

test "the second method agrees that every gorge is bridged" {
  level = each(0..all.size)
  (site, design) = (all[level], solutions.bridge(level))
  for x in 0..=site.span() {
    expect model.stands(design, Cart { weight: site.cart else 0, x })
  }
}

test "only the first gorge is bridged just by laying blocks" {
  level = each(0..all.size)
  design = solutions.as_laid(level)
  expect arch.open_joints(design).is_empty() and is_bridge(design) == (level == 0)
}

test "every gorge has a mast above the straight line between its banks, so no arch is flat" {
  site = all[each(0..all.size)]
  halves = 2 * site.scaffold.size
  expect site.ships.any(ship => {
    middle = 2 * ship.first + 1
    ship.mast * halves > site.left_bank * (halves - middle) + site.right_bank * middle
  })
}
