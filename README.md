# Arch Over the Gorge

A terminal game. Lay stone blocks across a gorge, pull the scaffolding, and see whether the line of
thrust stays inside your arch. There are eight gorges, with uneven banks, scarce stone, ships to
clear and a loaded cart to carry.

    stet build
    tmp/main

It fills any window from 40 by 13 up, and looks best from 80 by 24 with 24-bit color. To win the
first gorge, hold Space until every bay has a block, and press Enter.

| Key | What it does |
|-|-|
| ← → (or `a` `d`, `h` `l`) | choose a bay |
| Space | lay a block, and move on |
| ↑ ↓ (or `w` `s`, `k` `j`) | raise or lower it |
| `+` `-` | thicken or thin it |
| `b` `v` | pile ballast on it, or take some off |
| `x` | lift it off |
| Enter | pull the scaffolding, or go on from an arch that stands |
| `r` | restore the design |
| `n` `p` | go to the next or previous gorge |
| `?` `q` | help, quit |

The line is green near the middle of the stone, yellow near an edge and red outside. If the arch
falls, ▲ and ▼ mark where the best line escapes, and they stay there while you rebuild.

## What's proved
- No design holds more stone or ballast than its gorge provides, and what's counted as left is the
  supply less what's in the arch. A change that's refused changes nothing, and one that's made
  changes only its own bay.
- Pulling the scaffolding, the fall and any attempt to build meanwhile leave every design as it
  was. Restoring always returns to building, in the same gorge and bay.

## What's checked on every verdict
The solver works in whole numbers, and checks its own answer each time. It's proved that an answer
which passes is right for the joints and loads that the solver was given: if it says the arch stands
then its line fits, if it says the arch falls then no line fits, and no line keeps nearer to the
middle of the stone. That it always finds such an answer is only tested.

## What's only tested
- Working out the joints and loads from the blocks. Whole verdicts are compared with a second method
  that shares no code with the first.
- That every gorge can be bridged. A test wins the whole game from the keyboard.
- That the cart stops at the first place where the arch can't hold it.
- The keys, the picture, the arrows and the fall.

## The code
| In src/ | |
|-|-|
| thrust, thrust_proof | the best line through a row of joints, and why it's the best |
| gorge, gorges, design, arch | the levels, the player's blocks, and the verdict on them |
| game, trial | what the player can do, and what follows the pull |
| linkage, wreck, road, plane | how the arch and the cart move |
| picture, stage | painting shapes onto cells |
| scene, landscape, works, wagon, overlay | what's painted |
| view, help, main | the keys, the text and the terminal |
