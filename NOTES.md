# Notes

## Open questions about the spec
- Stone that can't be crushed makes any flat row of blocks stand, under any load. Should that win?
  Here it can't be built: each gorge has a ship whose mast the arch has to clear.
- Should progress be kept between runs? The spec doesn't say so, so nothing is saved, and every
  gorge is open from the start.

## Rules that must always hold
1. If any line of thrust fits inside my arch, it stands. If none does, it falls.
2. When it falls, I'm shown the best line there is, and the places where that line escapes.
3. I never get more stone or ballast than the gorge provides, and what I take off comes back.
4. Every gorge can be bridged with the stone provided.
5. After a collapse, one key gives me my design back exactly as it was.
6. The cart gets across only if the arch holds it at every point on the way.
