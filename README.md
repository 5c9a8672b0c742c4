# Arch Over the Gorge

A terminal game. Lay stone blocks across a gorge, pull the scaffolding, and see whether the line of
thrust stays inside your arch. There are eight gorges, with uneven banks, scarce stone, ships to
clear and a loaded cart to carry.

    stet build
    tmp/main

It fills any window from 40 by 13 up, and looks best from 80 by 24 with 24-bit color. A narrower one
cuts long messages short, and in a shorter one Page Down scrolls the help. To win the first gorge,
hold Space until every bay has a block, and press Enter.

| Key | What it does |
|-|-|
| ← → (or `a` `d`, `h` `l`) | choose a bay |
| Space | lay a block, and move on |
| ↑ ↓ (or `w` `s`, `k` `j`) | raise or lower it |
| `+` `-` | thicken or thin it |
| `b` `v` | pile ballast on it, or take some off |
| `x` | lift it off |
| `>` `<` | mirror the left half onto the right, or the right onto the left |
| `u` `y` | undo or redo a change to this gorge |
| `c` | clear the gorge |
| `g` | get your best bridge for this gorge back |
| Enter | pull the scaffolding, or go on from an arch that stands |
| `r` | restore the design |
| `n` `p` | go to the next or previous gorge |
| `?` `q` | help, quit |

The line is green near the middle of the stone, yellow near an edge and red outside. If the arch
falls, ▲ and ▼ mark where the best line escapes, and they stay there while you rebuild. So does a
figure such as "19% short", which is how much deeper every joint would have had to be. Both go once
the design is your best bridge or has no block left, and only another fall brings them back.

Mirroring copies each bay's height, depth and ballast, and leaves a middle bay alone. It's refused
if the copy would need more stone or ballast than the gorge has, or would be in a ship's way.

Each gorge keeps your best bridge: the one with the most to spare, and then the lightest.

## The save
Each gorge's design and best, and the gorge that you're in, are saved as you play. The save is
`~/.local/share/arch-over-the-gorge/save.json`, or `arch-over-the-gorge/save.json` under
`$XDG_DATA_HOME` or `%LOCALAPPDATA%` if one is set. `--save PATH` names another. An empty file
beside it, ending in `.lock`, keeps a second game out.

A save that's damaged, breaks the rules or is in use is refused and left alone. To start again, move
it away. A path that could never be saved to, such as `saves/`, is refused too.

If a change can't be written, the screen says "Not saved", and `q` says why before it quits. A
second `q` gives the reason on standard error too, and exits with 1.

If something else changes the save while the game is open, as by copying a backup over it, the game
leaves it alone. Start again to play it, or move it away to keep what's on the screen. A copy that
lands in the very instant of a write may be missed, and overwritten.

## What's proved
A joint is the face that a block shares with its neighbor or a cliff. A gap is a missing block, or
two sides that share no face. The line of thrust is judged only at the joints, and not inside a
block, and even a straight line counts. The proofs take these definitions, in src/statics.stet, as
right. They stop short of the keyboard, the screen and the disk.

- **The verdict.** Every design gets one. An arch stands exactly when it has no gap and some line of
  thrust passes through every joint.
- **The line.** If there's no gap, the verdict's line is the one that keeps nearest to the middle of
  the joints, and is marked as escaping at just the joints where it does. If the arch falls, three
  or four of those are chosen for the arrows, up and down in turn, each on the side that the line
  leaves by.
- **The margin.** With "20% to spare", a line would still fit if every joint lost 20% of its depth,
  but not 21%. With "19% short", one would fit if every joint gained 19%, but not 18%. Both allow
  for any cart, at each of its steps. The shortfall is proved only until you restore the design.
- **The cart.** A trial is won only by a bridge: an arch that stands by itself, and holds any cart
  that its gorge has at every place between the banks, even between two steps. An arch falls only if
  it can't stand with the cart where it is.
- **The best.** A best is always such a bridge, for its own gorge. It's never lost in play, and is
  only replaced by a better design that has just won. After a win, the best is at least as good as
  the design that won.
- **A fall's marks.** While you build, the game has no arrows or shortfall to show for a design that
  is the best or has no block. Otherwise rebuilding leaves them as they are, and never brings them
  back.
- **Undo.** Each change to a design is one step, which drops what could be redone. Undo and redo
  give back that step's design exactly, and select its bay, if it has one. `g` gives back the best
  exactly.
- **Mirroring.** It never alters the half that it copies from, the middle bay or the selection. The
  other half becomes its exact mirror image, unless that would overspend the supplies or be in a
  ship's way, and then nothing changes. If anything changed, one undo takes it back exactly.
- **What's in a save.** The text that the game makes always reopens, with the same designs, the same
  bests and the same gorge. An edited save opens only if its designs keep the limits on supplies and
  height, and its bests are bridges.
- **The supplies.** No design holds more stone or ballast than its gorge provides, and what's
  counted as left is the supply less what's in the arch. A block can always be lifted off or thinned
  to 2, and its ballast taken off. Within the crane's reach, the last measure of each can be used.
- **Building.** The middle of every block stays clear of the masts and within the crane's reach, and
  can be raised or lowered anywhere between them. A change that's refused changes nothing, and one
  to a bay changes only the selected one.
- **Restoring.** Pulling the scaffolding, the fall and any attempt to build meanwhile leave every
  design as it was. Restoring always returns to building, in the same gorge and bay.

## What's checked as it runs
- The proofs need a gorge to have 3 to 32 bays, banks and scaffolding in bounds, and a cart of at
  most 1,000. The game won't start with one that doesn't.
- The solver still checks each of its answers, though it's proved that the check passes.

## What's only tested
- That the definitions are the right ones. The outcome, the line, the hinges and the margin are
  compared with a second method, in src/model.tests, that shares no code with them or with the game.
- That every gorge can be bridged. A test wins the whole game from the keyboard, and the second
  method agrees with each bridge.
- That each key does its job, including which way `>` and `<` copy. Raising, thinning and the other
  changes to a bay are proved on a design, but not that the game makes the one that you asked for.
- That a trial comes to an end.
- That a fall gives a shortfall, that restoring keeps the same figure and arrows, and that a bridge
  shows neither during its trial.
- When the save is written, that it's locked, that one that's refused or was changed by something
  else is left alone, which paths are refused, "Not saved" and its reason, and the exit code. Tests
  run whole games on a simulated machine, with kills, power cuts, other writers and a failing disk.
- What's drawn. Tests read the screen back, and check the place and color of the line, the arrows
  and the marks for gaps, and the place of the stone and the cart. A part of the line that's
  above or below the window isn't shown, though its arrow is.
- That what the hint after a fall says to do helps at the arrows that it names.
- That a refusal's reason is true, and that its advice is given just when it can be followed.
- The line that's shown across a gap, other messages and the fall.
- That a panic during a trial doesn't end the game or lose the design.

## The code
| In src/ | |
|-|-|
| thrust | the best line through a row of joints |
| gorge, gorges, design, arch | the levels, the player's blocks, and the verdict on them |
| statics | what it means to stand, for the claims |
| files that end in _proof | the steps of the proofs |
| game, trial | what the player can do, and what follows the pull |
| history, bridge | undo and redo, and a design's margin over the whole crossing |
| save, save_file, autosave | what's kept between runs, its file and lock, and when it's written |
| linkage, wreck, road, plane | how the arch and the cart move |
| picture, stage | painting shapes onto cells |
| scene, landscape, works, wagon, overlay | what's painted |
| view, help, main | the keys, the text and the terminal |
