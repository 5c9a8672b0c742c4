# Reviews

## 2027-01-06, at f52dd32
One small bug, in a message. No wrong verdict or panic was seen.

### What was tried
All of it was on the built program, through a pseudo-terminal.
- 160 designs, in all eight gorges, against an exact linear program written for this review. Every
  verdict, margin and shortfall agreed, from 85% to spare to 5,160% short. Each fall showed three or
  four arrows, `r` gave the design back, and only a win left a best.
- 28,800 random keys, with mirroring, undo, redo, clearing and changes of gorge, against a model of
  the rules. The readout and the saves agreed. Also 120,000 changes, and then as many undos.
- Worse and tied wins, and `g` after clearing and after reopening.
- Saves that were empty, cut short, doubled, misspelled or out of range; reached by a link or an odd
  name; or removed or replaced in use. Two games at once, a removed lock, signals and a closed terminal.
- Windows from 0 by 0 to 500 by 140, resizing during play, few colors or none, and pasted text.

### Bug
1. **A refused mirroring can give advice that can't be followed.** No work is lost.
   - Input: with no save, `nnn` for gorge 4, → 7 times, Space 8 times, ← 7 times, `+`, `+`, `<`.
     That builds the right half and a middle block 4 deep.
   - Right answer: a refusal, since the copy needs 32 of the 31 stone, with advice that can work.
     Here the stone has to come from the middle block: `-` on it, and `<` succeeds.
   - What it did: "Not enough stone for the copy. Thin the half that you're copying." Every block in
     that half is 2 deep, so `-` says "A block can't be cut any thinner." The ticket says that the
     middle bay belongs to neither half.

### For the owner to decide
These keep to NOTES.md, but could hurt a player.
1. **A backup that's restored while the game is open is overwritten without warning.** Open a save
   with no bests, copy one with a best over it, and press just `q`. The game exits with 0, and the
   best is gone from the file. It only looks for someone else's write if it has lost its lock.
2. **`c` and then `q` lose a design for good, unless it's the best.** `c` is between `x` and `v`,
   doesn't ask, and is saved. After reopening, `u` says "There's nothing to undo."
3. **The line is judged only at the joints, so a near miss can win.** In gorge 4, build heights
   10 15 18 23 26 28 31 31 31 31 30 28 26 23 19, all 2 deep but bay 11 at 3, with 1 ballast on each
   of bays 3 and 8. It stands with 2% to spare. With each bay's weight spread over its width, and the
   line kept inside the blocks too, it's 2% short. The eight bridges in src/solutions.tests all
   still stand by that stricter rule.
4. **In gorge 4, `>` is refused on the arch as first laid.** That's the open question in NOTES.md.
   The message doesn't say which bays to raise, or how far.

## 2027-01-06, second review, at 3bef672
Two small bugs, both in the words of a refusal. No wrong verdict, panic or lost work was seen. The
code hasn't changed since the review above, so its bug and its four points are still open.

### What was tried
All of it was on the built program, through a pseudo-terminal, where the review above didn't look.
- What's drawn, read back from the screen for 160 designs, of which 123 fell, in all eight gorges and
  in windows from 40 by 13 to 237 by 63. The line's place, whether any of it was red, and the side of
  each arrow agreed with a linear program written for this review. `r` kept as many arrows.
- What the hint says to do, in each gorge that falls as first laid, worked out by that linear
  program and then played in gorges 2 and 6. Also refusals at the limits of building.
- Keypad keys and other ways that terminals send keys, bursts of keys that open and close the help,
  and a win behind the help.
- Real failing writes and their recovery, and other keys, a paste or a resize between the two `q`s.
- Ctrl-Z in a shell during a trial, with a second game and a resize before `fg`. A terminal that
  stops taking output, and then resumes or closes.
- The usual place for the save, with its variables empty, relative or unset, and with links on the
  way. Two saves in one folder, and saves with a byte-order mark or an unknown or repeated field.
- Dropping 200,000 steps that could be redone. They took 152 MB, and keys didn't slow down as the
  history grew. At 80 by 24, a key takes 1.5 ms, and an idle game uses 1% of a core.

### Bugs
In both, the refusal itself is right. Each input starts with no save.
1. **`+` and `b` can say to take from another block when no other has any to give.** This is like
   the mirroring bug above, in two other messages.
   - Input: `nnn` for gorge 4, Space 15 times, `+`, `+`. Or in gorge 1, Space, ←, `b` 13 times.
   - Right answer: a refusal without that advice, since the selected block already has all there is.
   - What it did: "Not enough stone. Thin another block to get some back." Every other block is 2
     deep, so `-` says "A block can't be cut any thinner." Likewise "No ballast left. Take some off
     another block.", with all 12 on this one.
2. **A bay that's stopped by the water blames the ships.**
   - Input: in gorge 1, ↓ 8 times, which leaves bay 1 at height 8.
   - Right answer: that it's too near the water, which is the rule in NOTES.md that stops it. The
     only ship is under bays 6 and 7.
   - What it did: "Any lower, and it would be in the way of the ships."

### For the owner to decide
These keep to NOTES.md, but could hurt a player.
1. **Following the hint one block at a time can make things worse.** Fill gorge 6 and pull: 169%
   short, and "Raise the arch at ▲", with a ▲ between bays 8 and 9. Raising either bay by 1 gives 179%
   short, and raising both gives 166%. The game doesn't say that an arrow means both blocks at its
   joint, and the hint's test always moves both.
2. **After `g`, a best bridge is shown as falling short.** Win gorge 2 with 3 ballast on each of bays
   6 to 8. Then `r`, `c`, fill it from bay 1, Enter, and after the fall `r`, `g`. The title says "best
   16%", but that very design has a red "19% short" and four arrows. They stay after `c` too.
3. **"Not saved" never says why, and the game then exits with 0.** `--save saves/`, where there's no
   such folder, opens with no warning, and says "Not saved" from the first change. After `q` `q`, it
   prints only "couldn't write the save saves/". A write that runs out of room gives no reason either.
4. **Space refuses a block that would fit.** In gorge 2, raise bay 7 to 34 and press Space: "The crane
   can't reach any higher." A block 2 deep is allowed there, if it's laid at 33, thinned and raised.
