# Arch Over the Gorge

A terminal game. Lay stone blocks across a gorge, pull the scaffolding, and see whether the line of
thrust stays inside your arch. There are eight gorges, with uneven banks, scarce stone, ships to
clear and a loaded cart to carry.

    stet build
    tmp/main

It fills any window from 40 by 13 up, and looks best from 80 by 24 with 24-bit color. A narrower one
cuts long messages short, and in a shorter one Page Down scrolls the help. To win the first gorge,
hold Space until every bay has a block, and press Enter.

| Key | What it does |
|-|-|
| ← → (or `a` `d`, `h` `l`) | choose a bay |
| Space | lay a block, and move on |
| ↑ ↓ (or `w` `s`, `k` `j`) | raise or lower it |
| `+` `-` | thicken or thin it |
| `b` `v` | pile ballast on it, or take some off |
| `x` | lift it off |
| `>` `<` | mirror the left half onto the right, or the right onto the left |
| `u` `y` | undo or redo a change to this gorge |
| `c` | clear the gorge |
| `g` | get your best bridge for this gorge back |
| Enter | pull the scaffolding, or go on from an arch that stands |
| `r` | restore the design |
| `n` `p` | go to the next or previous gorge |
| `?` `q` | help, quit |

The line is green near the middle of the stone, yellow near an edge and red outside. If the arch
falls, ▲ and ▼ mark where the best line escapes, and they stay there while you rebuild. So does a
figure such as "19% short", which is how much deeper every joint would have had to be.

Mirroring copies each bay's height, depth and ballast, and leaves a middle bay alone. It's refused
if the copy would need more stone or ballast than the gorge has, or would be in a ship's way.

Each gorge keeps your best bridge: the one with the most to spare, and then the lightest.

## The save
Each gorge's design and best, and the gorge that you're in, are saved as you play. The save is
`~/.local/share/arch-over-the-gorge/save.json`, or `arch-over-the-gorge/save.json` under
`$XDG_DATA_HOME` or `%LOCALAPPDATA%` if one is set. `--save PATH` names another. An empty file
beside it, ending in `.lock`, keeps a second game out.

A save that's damaged, breaks the rules or is in use is refused and left alone. To start again, move
it away. If it can't be written, the screen says "Not saved", and `q` asks before it quits.

## What's proved
src/statics.stet says what a gap, a line that fits and a bridge are, from the blocks alone. The
proofs take those definitions as right. Thrust has no upper limit there, so a straight line counts.

- **The verdict.** Every design gets one: judging never panics or overflows. An arch stands exactly
  when it has no gap and some line of thrust passes through every joint.
- **The line.** If there's no gap, the verdict's line is the best there is, and is marked as
  escaping at just the joints where it does. If the arch falls, the verdict names three or four of
  those joints for the arrows, each with the side that the line leaves by, up and down in turn. The
  proof stops at the verdict, before anything is drawn.
- **The margin.** A verdict's percentage can be spared, and 1% more can't. The same goes for a
  trial's and a best's, with any cart at each of its steps. The shortfall that a fall gives is
  enough at every step, and 1% less isn't.
- **The cart.** A trial is won only if its design stands by itself and holds that
  gorge's cart at every place between the banks, including any fraction of the way from one step to
  the next. An arch falls only if it can't stand with the cart where it is.
- **The best.** A best is always such a bridge, for its own gorge. It's never lost in play, and is
  only replaced by a better design that has just won. A won trial leaves a best that's as good.
- **Undo.** Each change to a design is one step, which drops what could be redone. Undo and redo
  give back that step's design exactly, and select its bay. `g` gives back the best exactly.
- **Mirroring.** It never alters the half that it copies from, the middle bay or the selection. The
  other half becomes its exact mirror image, unless that would break a rule of building, and then
  nothing changes. It's one step, so one undo takes it back exactly, or no step if nothing changed.
  Which key copies which way, and which reason is given for doing nothing, are only tested.
- **What's in a save.** The text that the game makes always reopens, with the same designs, the same
  bests and the same gorge. Any other that opens keeps every rule here. The proof stops short of
  the disk.
- **The supplies.** No design holds more stone or ballast than its gorge provides, and what's
  counted as left is the supply less what's in the arch. A block can always be lifted off or thinned
  to 2, and its ballast taken off. Within the crane's reach, the last measure of each can be used.
- **Building.** The middle of every block stays clear of the masts and within the crane's reach, and
  can be raised or lowered anywhere between them. A change that's refused changes nothing, and one
  to a bay changes only the selected one.
- **Restoring.** Pulling the scaffolding, the fall and any attempt to build meanwhile leave every
  design as it was. Restoring always returns to building, in the same gorge and bay.

## What's checked as it runs
- The proofs need a gorge to have 3 to 32 bays, banks and scaffolding in bounds, and a cart of at
  most 1,000. The game won't start with one that doesn't.
- The solver still checks each of its answers, though it's proved that the check passes.

## What's only tested
- That the definitions are the right ones. The outcome, the line, the hinges and the margin are
  compared with a second method, in src/model.tests, that shares no code with them or with the game.
- That every gorge can be bridged. A test wins the whole game from the keyboard, and the second
  method agrees with each bridge.
- That a trial comes to an end, and that the shortfall stays for just as long as the arrows.
- When the save is written, that it's locked, that a refused one is left alone, and "Not saved".
  Tests run whole games on a simulated machine, with kills, power cuts and a failing disk.
- What's drawn. Tests read the screen back, and check the place and color of the line, the arrows
  and the marks for gaps, and the place of the stone and the cart. A part of the line that's
  above or below the window isn't shown, though its arrow is.
- That what the hint after a fall says to do helps at the arrows that it names.
- The line that's shown across a gap, the keys, the other messages and the fall.
- That a panic during a trial doesn't end the game or lose the design.

## The code
| In src/ | |
|-|-|
| thrust | the best line through a row of joints |
| gorge, gorges, design, arch | the levels, the player's blocks, and the verdict on them |
| statics | what it means to stand, for the claims |
| files that end in _proof | the steps of the proofs |
| game, trial | what the player can do, and what follows the pull |
| history, bridge | undo and redo, and a design's margin over the whole crossing |
| save, save_file, autosave | what's kept between runs, its file and lock, and when it's written |
| linkage, wreck, road, plane | how the arch and the cart move |
| picture, stage | painting shapes onto cells |
| scene, landscape, works, wagon, overlay | what's painted |
| view, help, main | the keys, the text and the terminal |
