# Notes

## Open questions about the spec
None.

## Rules that must always hold
Comments in src/ cite these by number.

1. If any line of thrust fits inside my arch, it stands. If none does, it falls.
2. When it falls, I'm shown the best line there is, and the places where that line escapes.
3. No key and no save gets me more stone or ballast than the gorge provides, and what I take off
   comes back.
4. Every gorge can be bridged with the stone provided.
5. A design comes back exactly as it was: with one key after a collapse, with one `u` after any
   change, even a mirroring, and by redo, `g` or reopening.
6. The cart gets across only if the arch holds it at every point on the way.
7. My best is always a real bridge for its gorge, and only a better one ever replaces it.
8. Mirroring never alters the half that it copies from, or the middle bay.
9. The game never overwrites a save that holds anything but what it last read or wrote there.
10. `q` never exits with 0 while a change of mine is unsaved.
11. My best bridge is never shown as falling short.
12. A refusal's reason is true. It gives its advice just when a first step of that can be taken,
    even if the step won't be enough.

## Other rules that a player would notice
### Building
- Every gorge is open from the start. Each has a ship, so a flat row, which would stand under any
  load, can't be built.
- A block is laid 3 deep, or 2 where stone is short, and can't be thinner than 2.
- The middle of a block can't go near the water, and its ballast can't go above the crane's reach. A
  sloping block's corners can pass those limits, and a mast.
- Mirroring copies even a bay with no block, and keeps its height between uneven banks. What the
  replaced half held counts toward the copy.
- A gorge's history can be of any length. A key that changes no design isn't a step in it.
- `c`, `g`, `<` and `>` are one change each, and leave the selection alone, even when they're undone
  or redone.
- `u`, `y`, `c`, `g`, `<` and `>` do nothing while the scaffolding is out, and otherwise say so if
  there's nothing to do.

### The verdict
- A block has upright sides, and slopes toward its neighbors. A cliff takes thrust anywhere below
  its top, and none above it.
- A measure of ballast weighs the same as one of stone, but carries no thrust. The cart's weight is
  in the same measures, and bears on one axle. It can climb any slope.
- The scaffolding can be pulled at any time. Stones that meet only at a corner are a gap, and any
  gap brings everything down. With a block missing, no line is drawn.
- A line that just touches an edge fits. How far a line strays is measured as a share of each
  joint's depth. It's drawn straight between the joints, even under the cart.
- The shortfall supposes that each joint deepens about its middle. It's shown only after a fall by
  hinges. Pulling the scaffolding from an arch that can't stand counts as a fall, even if `r` comes
  before it's seen to.
- The hint after a fall asks for weight only at a ▼ that's between two ▲, and never asks to raise
  stone that already reaches the top of its cliff.
- Bridges are compared by the whole percentage that they show, and then by their stone and ballast
  together. On a full tie the old best stays.

### The screen
- While I build, the chosen bay's height (its underside), depth and ballast are shown as numbers.
  Those, the shortfall, the whole of a waiting cart and the whole help can be seen in any window
  from 80 by 24 up.
- In any window, the bar of keys offers help and quitting, and the help opens on every key. A narrow
  window drops other keys from the bar to make room.

### The save
- The game reopens with the scaffolding up and the first bay selected. A best's percentage comes
  from its design.
- The save is written within a second of any change, and when the game ends if it's missing or
  behind. Being killed at any moment leaves one that opens.
- A save that can't be read is refused, and one that can be read but not written opens.
- A path is refused, and nothing is made, if it can only name a folder, or leads through a missing
  folder that the game won't make: one that `..` follows, or that a link points to.
- If writing fails, play goes on. "Not saved" stays until a write succeeds, even once the change is
  undone, and only then does `q` warn. Any other key takes the warning back. Ctrl-C never asks.
- If my changes were written but the save has since been removed, `q` writes it anew, and warns if
  it can't. With no change of mine, `q` never warns, and exits with 0.
- A change that something else's file kept out of the save is written once that file is moved away,
  or holds what the game left there again.
