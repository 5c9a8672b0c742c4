# Arch Over the Gorge

This is a terminal game about why a stone arch stands. You lay blocks across a gorge on timber
scaffolding, and then pull the scaffolding away. The game works out the real weights, and your arch
either stands or falls into the river. There are eight gorges, and the later ones bring uneven
banks, scarce stone and a loaded cart that has to get across.

## Build it, and win the first gorge
You need the Stet toolchain. Run these from the top of the project:

    stet build
    tmp/main --save tmp/first-try.json

Press Space twelve times, which lays a block on each part of the scaffolding. Then press Enter. The
scaffolding drops, a green line appears in the stone, and the game says:

    It stands, with 81% of the depth to spare. New best!

Press Enter again for the second gorge, which takes more thought, or `q` to quit. The example uses a
save of its own, so remove tmp/first-try.json to play it afresh. Without `--save`, the game keeps
your work in its usual place, which is given below.

The game fills any window from 40 by 13 up, and looks best from 80 by 24 with 24-bit color. A
narrower window cuts long messages short, and in a shorter one Page Down scrolls the help.

## How an arch stands
- A **bay** is one upright slice of the gorge, and holds one block. You choose the block's height
  and its *depth*, which is how thick it is from top to bottom. You can also pile *ballast* on it,
  which is loose weight. Each gorge has only so much stone and ballast. A block has to clear the
  masts of the ships below, and stay within the reach of the crane that lifts it.
- A **joint** is the face that a block shares with its neighbor, or with a cliff. If a block is
  missing, or two sides share no face, there's a *gap*, which is marked with an X.
- The **line of thrust** is the path by which the arch's weight pushes from block to block, and out
  to the banks. It bends most where the weight is greatest. Many such lines are possible, and the
  arch stands if any one of them passes through every joint.

When you pull the scaffolding, the game draws the best line, which is the one that keeps nearest to
the middle of the joints. It's green near the middle of the stone, yellow near an edge and red
outside. An arch that stands, and carries the gorge's cart if there is one, is a *bridge*. Each
gorge keeps your best bridge, which is the one with the most depth to spare, and then the lightest.

If the arch falls, arrows mark where the best line escapes: ▲ above the stone, and ▼ below it. An
arrow is at a joint, and means both blocks beside it, or the one block if it's at a cliff. So when
the hint says to raise the arch at ▲, raise both, since raising only one can make things worse.

Press `r` to get your design back. The arrows stay while you rebuild, and so does a figure such as
"19% short", which is how much deeper every joint would have had to be. Both go once the design is
your best bridge or has no block left, and only another fall brings them back.

## The keys
| Key | What it does |
|-|-|
| ← → (or `a` `d`, `h` `l`) | choose a bay |
| Space | lay a block, and move on |
| ↑ ↓ (or `w` `s`, `k` `j`) | raise or lower it |
| `+` `-` | thicken or thin it |
| `b` `v` | pile ballast on it, or take some off |
| `x` | lift it off |
| `>` `<` | mirror the left half onto the right, or the right onto the left |
| `u` `y` | undo or redo a change to this gorge |
| `c` | clear the gorge |
| `g` | get your best bridge for this gorge back |
| Enter | pull the scaffolding, or go on from an arch that stands |
| `r` | restore the design |
| `n` `p` | go to the next or previous gorge |
| `?` `q` | help, quit |

Mirroring copies each bay's height, depth and ballast, and leaves a middle bay alone. It's refused
if the copy would need more stone or ballast than the gorge has, or would be in a ship's way.

Undo ends with the program. `c` doesn't ask first, and the cleared gorge is saved, so a `c` can't be
taken back after quitting. `g` still gets your best bridge back.

## The save
Each gorge's design and best, and the gorge that you're in, are saved as you play. The save is
`arch-over-the-gorge/save.json`, under `$XDG_DATA_HOME` if that's set, or else under
`%LOCALAPPDATA%`, or else under `~/.local/share`. `--save PATH` names another. An empty file beside
it, ending in `.lock`, keeps a second game out.

A save that's damaged, breaks the rules or is in use is refused and left alone. To start again, move
it away. A path that could never be saved to, such as `saves/`, is refused too.

If a change can't be written, the screen says "Not saved", and `q` says why before it quits. A
second `q` gives the reason on standard error too, and exits with 1.

If something else changes the save while the game is open, as by copying a backup over it, the game
leaves it alone. Start again to play it, or move it away to keep what's on the screen. A copy that
lands in the very instant of a write may be missed, and overwritten.

## What's proved
`stet prove` shows that the rules below hold for every design, and not just for those that were
tried. The proofs take the definitions of a joint, a gap and a line, in src/statics.stet, as right.
By those, the line of thrust is judged only at the joints, and not inside a block, and even a
straight line counts. The proofs stop short of the keyboard, the screen and the disk. A *trial* is
all that follows pulling the scaffolding.

- **The verdict.** Every design gets one. An arch stands exactly when it has no gap and some line of
  thrust passes through every joint.
- **The line.** If there's no gap, the verdict's line is the one that keeps nearest to the middle of
  the joints, and is marked as escaping at just the joints where it does. If the arch falls, three
  or four of those are chosen for the arrows, up and down in turn, each on the side that the line
  leaves by.
- **The margin.** With "20% to spare", a line would still fit if every joint lost 20% of its depth,
  but not 21%. With "19% short", one would fit if every joint gained 19%, but not 18%. Both allow
  for any cart, at each of its steps. The shortfall is proved only until you restore the design.
- **The cart.** A trial is won only by a bridge: an arch that stands by itself, and holds any cart
  that its gorge has at every place between the banks, even between two steps. An arch falls only if
  it can't stand with the cart where it is.
- **The best.** A best is always such a bridge, for its own gorge. It's never lost in play, and is
  only replaced by a better design that has just won. After a win, the best is at least as good as
  the design that won.
- **A fall's marks.** While you build, the game has no arrows or shortfall to show for a design that
  is the best or has no block. Otherwise rebuilding leaves them as they are, and never brings them
  back.
- **Undo.** Each change to a design is one step, which drops what could be redone. Undo and redo
  give back that step's design exactly, and select its bay, if it has one. `g` gives back the best
  exactly.
- **Mirroring.** It never alters the half that it copies from, the middle bay or the selection. The
  other half becomes its exact mirror image, unless that would overspend the supplies or be in a
  ship's way, and then nothing changes. If anything changed, one undo takes it back exactly.
- **What's in a save.** The text that the game makes always reopens, with the same designs, the same
  bests and the same gorge. An edited save opens only if its designs keep the limits on supplies and
  height, and its bests are bridges.
- **The supplies.** No design holds more stone or ballast than its gorge provides, and what's
  counted as left is the supply less what's in the arch. A block can always be lifted off or thinned
  to 2, and its ballast taken off. Within the crane's reach, the last measure of each can be used.
- **Building.** The middle of every block stays clear of the masts and within the crane's reach, and
  can be raised or lowered anywhere between them. A change that's refused changes nothing, and one
  to a bay changes only the selected one.
- **Restoring.** Pulling the scaffolding, the fall and any attempt to build meanwhile leave every
  design as it was. Restoring always returns to building, in the same gorge and bay.

## What's checked as it runs
- The proofs need a gorge to have 3 to 32 bays, banks and scaffolding in bounds, and a cart of at
  most 1,000. The game won't start with one that doesn't.
- The solver still checks each of its answers, though it's proved that the check passes.

## What's only tested
`stet test --scripts` tries these on many cases, but they aren't proved.

- The definitions are the right ones. The outcome, the line, the hinges and the margin are compared
  with a second method, in src/model.tests, that shares no code with them or with the game.
- Every gorge can be bridged. A test wins the whole game from the keyboard, and the second method
  agrees with each bridge.
- Each key does its job, including which way `>` and `<` copy. Raising, thinning and the other
  changes to a bay are proved on a design, but not that the game makes the one that you asked for.
- A trial comes to an end.
- A fall gives a shortfall, restoring keeps the same figure and arrows, and a bridge shows neither
  during its trial.
- The save is written on time, is locked, and is left alone if it's refused or was changed by
  something else. The right paths are refused, and "Not saved", its reason and the exit code are
  true. Tests run whole games on a simulated machine, with kills, power cuts, other writers and a
  failing disk.
- The picture is true. Tests read the screen back, and check the place and color of the line, the
  arrows and the marks for gaps, and the place of the stone and the cart. A part of the line that's
  above or below the window isn't shown, though its arrow is.
- What the hint after a fall says to do helps at the arrows that it names.
- A refusal's reason is true, and its advice is given just when it can be followed.
- The line that's shown across a gap, the other messages and the fall look as they should.
- A panic during a trial doesn't end the game or lose the design.

## The code
NOTES.md has the rules that the code has to keep.

| In src/ | What it holds |
|-|-|
| thrust | the best line through a row of joints |
| gorge, gorges, design, arch | the levels, the player's blocks, and the verdict on them |
| refusals | the reason and the advice for a change that a design refuses |
| statics | what it means to stand, for the claims |
| files that end in _proof | the steps of the proofs |
| game, game_claims, trial | what the player can do, what's claimed of each action, and what follows the pull |
| history, bridge | undo and redo, and a design's margin over the whole crossing |
| save, save_file, autosave | what's kept between runs, its file and lock, and when it's written |
| linkage, wreck, road, plane | how the arch and the cart move |
| picture, stage | painting shapes onto cells |
| scene, landscape, works, wagon, overlay | what's painted |
| view, messages, help | the layout of the screen, the words under the picture, and the page of help |
| main, app, keys | the terminal, the timers and quitting, and which key does what |

A module's tests are beside it, in a file that ends in `.tests`. Those in src/play/ press keys and
read the screen, with a file for each topic, and test/run.stet types into the built program. The
tests share play/player, which presses the keys, machine, which runs whole games on a simulated
machine, solutions, which has a bridge for each gorge, and model, which is the second method.
