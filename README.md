# Arch Over the Gorge

A terminal game. Lay stone blocks across a gorge, pull the scaffolding, and see whether the line of
thrust stays inside your arch. There are eight gorges, with uneven banks, scarce stone, ships to
clear and a loaded cart to carry.

    stet build
    tmp/main

It fills any window from 40 by 13 up, and looks best from 80 by 24 with 24-bit color. A narrower one
cuts long messages short, and in a shorter one Page Down scrolls the help. To win the first gorge,
hold Space until every bay has a block, and press Enter.

| Key | What it does |
|-|-|
| ← → (or `a` `d`, `h` `l`) | choose a bay |
| Space | lay a block, and move on |
| ↑ ↓ (or `w` `s`, `k` `j`) | raise or lower it |
| `+` `-` | thicken or thin it |
| `b` `v` | pile ballast on it, or take some off |
| `x` | lift it off |
| `u` `y` | undo or redo a change to this gorge |
| `c` | clear the gorge |
| `g` | get your best bridge for this gorge back |
| Enter | pull the scaffolding, or go on from an arch that stands |
| `r` | restore the design |
| `n` `p` | go to the next or previous gorge |
| `?` `q` | help, quit |

The line is green near the middle of the stone, yellow near an edge and red outside. If the arch
falls, ▲ and ▼ mark where the best line escapes, and they stay there while you rebuild.

## What's proved
src/statics.stet says what a gap, a line that fits and a bridge are, from the blocks alone. The
proofs take those definitions as right. Thrust has no upper limit there, so a straight line counts.

- **The verdict.** Every design gets one: judging never panics or overflows. An arch stands exactly
  when it has no gap and some line of thrust passes through every joint.
- **The line.** If there's no gap, the verdict's line is the best there is, and is marked as
  escaping at just the joints where it does. If the arch falls, the verdict names three or four of
  those joints for the arrows, each with the side that the line leaves by, up and down in turn. The
  proof stops at the verdict, before anything is drawn.
- **The margin.** A verdict's percentage can be spared, and 1% more can't.
- **The cart.** A gorge is marked as bridged only if its design stands by itself and holds that
  gorge's cart at every place between the banks, including any fraction of the way from one step to
  the next. It then stays marked. An arch falls only if it can't stand with the cart where it is.
- **The supplies.** No design holds more stone or ballast than its gorge provides, and what's
  counted as left is the supply less what's in the arch. A block can always be lifted off or thinned
  to 2, and its ballast taken off. Within the crane's reach, the last measure of each can be used.
- **Building.** The middle of every block stays clear of the masts and within the crane's reach, and
  can be raised or lowered anywhere between them. A change that's refused changes nothing, and one
  that's made changes only the selected bay.
- **Restoring.** Pulling the scaffolding, the fall and any attempt to build meanwhile leave every
  design as it was. Restoring always returns to building, in the same gorge and bay.

## What's checked as it runs
- The proofs need a gorge to have 3 to 32 bays, banks and scaffolding in bounds, and a cart of at
  most 1,000. The game won't start with one that doesn't.
- The solver still checks each of its answers, though it's proved that the check passes.

## What's only tested
- That the definitions are the right ones. The outcome, the line, the hinges and the margin are
  compared with a second method, in src/model.tests, that shares no code with them or with the game.
- That every gorge can be bridged. A test wins the whole game from the keyboard, and the second
  method agrees with each bridge.
- That a trial comes to an end, and that the margin it shows is that of the cart's worst place.
- What's drawn. Tests read the screen back, and check the place and color of the line, the arrows
  and the marks for gaps, and the place of the stone and the cart. A part of the line that's
  above or below the window isn't shown, though its arrow is.
- That what the hint after a fall says to do helps at the arrows that it names.
- The line that's shown across a gap, the keys, the other messages and the fall.
- That a panic during a trial doesn't end the game or lose the design.

## The code
| In src/ | |
|-|-|
| thrust | the best line through a row of joints |
| gorge, gorges, design, arch | the levels, the player's blocks, and the verdict on them |
| statics | what it means to stand, for the claims |
| files that end in _proof | the steps of the proofs |
| game, trial | what the player can do, and what follows the pull |
| linkage, wreck, road, plane | how the arch and the cart move |
| picture, stage | painting shapes onto cells |
| scene, landscape, works, wagon, overlay | what's painted |
| view, help, main | the keys, the text and the terminal |
