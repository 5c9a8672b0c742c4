# Reviews

## 2027-01-06, at f52dd32
One small bug, in a message. No wrong verdict or panic was seen.

### What was tried
All of it was on the built program, through a pseudo-terminal.
- 160 designs, in all eight gorges, against an exact linear program written for this review. Every
  verdict, margin and shortfall agreed, from 85% to spare to 5,160% short. Each fall showed three or
  four arrows, `r` gave the design back, and only a win left a best.
- 28,800 random keys, with mirroring, undo, redo, clearing and changes of gorge, against a model of
  the rules. The readout and the saves agreed. Also 120,000 changes, and then as many undos.
- Worse and tied wins, and `g` after clearing and after reopening.
- Saves that were empty, cut short, doubled, misspelled or out of range; reached by a link or an odd
  name; or removed or replaced in use. Two games at once, a removed lock, signals and a closed terminal.
- Windows from 0 by 0 to 500 by 140, resizing during play, few colors or none, and pasted text.

### Bug
1. **A refused mirroring can give advice that can't be followed.** No work is lost.
   - Input: with no save, `nnn` for gorge 4, → 7 times, Space 8 times, ← 7 times, `+`, `+`, `<`.
     That builds the right half and a middle block 4 deep.
   - Right answer: a refusal, since the copy needs 32 of the 31 stone, with advice that can work.
     Here the stone has to come from the middle block: `-` on it, and `<` succeeds.
   - What it did: "Not enough stone for the copy. Thin the half that you're copying." Every block in
     that half is 2 deep, so `-` says "A block can't be cut any thinner." The ticket says that the
     middle bay belongs to neither half.

### For the owner to decide
These keep to NOTES.md, but could hurt a player.
1. **A backup that's restored while the game is open is overwritten without warning.** Open a save
   with no bests, copy one with a best over it, and press just `q`. The game exits with 0, and the
   best is gone from the file. It only looks for someone else's write if it has lost its lock.
2. **`c` and then `q` lose a design for good, unless it's the best.** `c` is between `x` and `v`,
   doesn't ask, and is saved. After reopening, `u` says "There's nothing to undo."
3. **The line is judged only at the joints, so a near miss can win.** In gorge 4, build heights
   10 15 18 23 26 28 31 31 31 31 30 28 26 23 19, all 2 deep but bay 11 at 3, with 1 ballast on each
   of bays 3 and 8. It stands with 2% to spare. With each bay's weight spread over its width, and the
   line kept inside the blocks too, it's 2% short. The eight bridges in src/solutions.tests all
   still stand by that stricter rule.
4. **In gorge 4, `>` is refused on the arch as first laid.** That's the open question in NOTES.md.
   The message doesn't say which bays to raise, or how far.
