# Notes

## Open questions about the spec
- Stone that can't be crushed makes any flat row of blocks stand, under any load. Should that win?
  Here it can't be built: each gorge has a ship whose mast the arch has to clear.
- Should progress be kept between runs? The spec doesn't say so, so nothing is saved, and every
  gorge is open from the start.
- Should `q` ask first? It's next to `a` and `w`, and ends the game at once, with every design.
- Should a block's corners have to clear a mast too? Only its middle does, so an oddly shaped arch
  can stand with a corner through the tip of the mast.
- Should the view zoom out to follow a line that leaves the window? That takes a badly misshapen
  arch, and today the arrow waits at the window's edge.
- Should a steep road stop the cart? It climbs any slope, even a wall of ballast.
- Should messages wrap in a window under 80 columns? They're cut short, to leave the rows for the
  gorge.

## Rules that must always hold
1. If any line of thrust fits inside my arch, it stands. If none does, it falls.
2. When it falls, I'm shown the best line there is, and the places where that line escapes.
3. I never get more stone or ballast than the gorge provides, and what I take off comes back.
4. Every gorge can be bridged with the stone provided.
5. After a collapse, one key gives me my design back exactly as it was.
6. The cart gets across only if the arch holds it at every point on the way.

## Other rules that a player would notice
- A block has upright sides, and slopes toward its neighbors. The line has to pass through the part
  of each joint that both stones share. A line that just touches an edge fits. A block can't break,
  so the line is judged only at the joints, and is drawn straight between them, even under the cart.
- A cliff takes thrust anywhere below its top, and none above it.
- The best line is the one that strays least from the middle of the joints, as a share of each
  joint's depth. "To spare" is the share that it never needs, with the cart at its worst place,
  rounded down to a whole percentage.
- The hint after a fall asks for weight only at a ▼ that's between two ▲, and never asks to raise
  stone that already reaches the top of its cliff.
- The scaffolding can be pulled at any time. A missing block, or stones that meet only at a corner
  or not at all, is a gap, and brings everything down. With a block missing, no line is drawn.
- A measure of ballast weighs the same as one of stone, but carries no thrust. It has its own supply.
- The cart's weight is in the same measures, and bears on one axle. It can climb any slope.
- A block is laid 3 deep, or 2 where stone is short, and can't be thinner than 2.
- The middle of a block can't go below a ship's mast or near the water, and neither it nor its
  ballast can go above the crane's reach. A sloping block's corners can.
- The bar of keys always offers help and quitting. A narrow window drops other keys to make room.
- Each gorge keeps its design, and stays marked as bridged, until the program ends.
