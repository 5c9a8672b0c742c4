# Notes

## Open questions about the spec
None.

## Rules that must always hold
1. If any line of thrust fits inside my arch, it stands. If none does, it falls.
2. When it falls, I'm shown the best line there is, and the places where that line escapes.
3. No key and no save gets me more stone or ballast than the gorge provides, and what I take off
   comes back.
4. Every gorge can be bridged with the stone provided.
5. After a collapse, one key gives me my design back exactly as it was.
6. The cart gets across only if the arch holds it at every point on the way.
7. My best is always a real bridge for its gorge, and only a better one ever replaces it.
8. Undo, redo, `g` and reopening each give a design back exactly as it was.
9. Mirroring never alters the half that it copies from, or the middle bay.
10. One `u` takes a mirroring back exactly.
11. The game never overwrites a save that holds anything but what it last read or wrote there.
12. `q` never exits with 0 while a change of mine is unsaved.
13. My best bridge is never shown as falling short.
14. A refusal's reason is true, and its advice can be followed.

## Other rules that a player would notice
- A block has upright sides, and slopes toward its neighbors. The line has to pass through the part
  of each joint that both stones share. A line that just touches an edge fits. A block can't break,
  so the line is judged only at the joints, and is drawn straight between them, even under the cart.
- A cliff takes thrust anywhere below its top, and none above it.
- The best line is the one that strays least from the middle of the joints, as a share of each
  joint's depth. "To spare" is the share that it never needs, with the cart at its worst place,
  rounded down to a whole percentage.
- The hint after a fall asks for weight only at a ▼ that's between two ▲, and never asks to raise
  stone that already reaches the top of its cliff.
- The scaffolding can be pulled at any time. A missing block, or stones that meet only at a corner
  or not at all, is a gap, and brings everything down. With a block missing, no line is drawn.
- A measure of ballast weighs the same as one of stone, but carries no thrust. It has its own supply.
- The cart's weight is in the same measures, and bears on one axle. It can climb any slope.
- A block is laid 3 deep, or 2 where stone is short, and can't be thinner than 2.
- The middle of a block can't go below a ship's mast or near the water, and neither it nor its
  ballast can go above the crane's reach. A sloping block's corners can.
- A refusal gives its advice if a first step of it can be taken, even if that won't be enough. That
  goes for "Space lays one", and for raising a half whose copy would be in a ship's way, too.
- The bar of keys always offers help and quitting. A narrow window drops other keys to make room.
- Each gorge has a ship, so a flat row, which would stand under any load, can't be built.
- Every gorge is open from the start. The view doesn't zoom to follow a line that leaves it.
- Each gorge has its own history of changes, of any length, which lasts until the program ends. A
  key that changes no design isn't a step, and a new change drops what could be redone.
- `>` gives each bay of the right half the height, depth and ballast of its twin on the left, even
  one with no block, and `<` does the reverse. Heights aren't adjusted for uneven banks. What the
  replaced half held counts toward the copy. One that doesn't fit is refused whole, with the reason,
  and isn't a step.
- Undoing or redoing a change selects its bay. `c`, `g`, `<` and `>` are one change each, and leave
  the selection alone, even when they're undone or redone.
- `u`, `y`, `c`, `g`, `<` and `>` do nothing while the scaffolding is out, and otherwise say so if
  there's nothing to do.
- The whole help shows at 80 by 24, and it opens on every key even in the smallest window.
- A won trial's design becomes the gorge's best if there's none, if it shows a higher percentage to
  spare, or if it shows the same with less stone and ballast together. On a full tie the old one
  stays.
- "19% short" is the share by which every joint would have to deepen about its middle for a line to
  fit, with the cart at its worst place on the whole crossing, rounded up. It's shown after a fall
  by hinges, for as long as the arrows stay. Pulling the scaffolding from an arch that can't stand
  counts as a fall, even if `r` comes before it's seen to.
- While I build, the chosen bay's height (its underside), depth and ballast are shown as numbers.
  Those, the shortfall and the whole of a waiting cart can be seen in any window from 80 by 24 up.
- The save has each gorge's design and best, and the gorge that I'm in. The game reopens there, with
  the scaffolding up and the first bay selected. A best's percentage comes from its design.
- The save is written within a second of any change, and when the game ends if it's missing or
  behind. Being killed at any moment leaves one that opens.
- A save is refused, and left untouched, if it can't be read, breaks a rule of building, has a best
  that isn't a bridge, or is in use by another game.
- A path is refused, and nothing is made, if it can only name a folder, or leads through a missing
  folder that the game won't make: one that `..` follows, or that a link points to.
- If writing fails, play goes on, and the screen says "Not saved" until a write succeeds. Only then
  does `q` warn, and need a second press. Any other key takes the warning back. Ctrl-C never asks.
- If my changes were written but the save has since been removed, `q` writes it anew, and warns if
  it can't. With no change of mine, `q` never warns, and exits with 0.
- A save that can be read but not written still opens.
- While the save holds something else's work, a change stays "Not saved", even once it's undone.
  It's written when that file is moved away, or holds what the game left there again.
