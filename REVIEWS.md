# Reviews

## 2027-01-09, at 75a946c

I played the built site in Chromium against a separate model of the rules: about 15,000 random cuts, mends, drags, shifts, undos, redos and reloads, on all twenty remnants and at five window sizes. The cloth, the counts, the prices, the faint pattern and the dead ends all agreed with it. "From here" was followed to 287 rugs, and always kept its promise.

I also tried the keyboard, two fingers, the mouse and the keyboard together, double clicks, keys behind a dialog, Back, two tabs, a killed browser, full storage and eleven kinds of damaged save.

Places are the table's coordinates, with the frame's corner at 0, 0. Each case starts with nothing saved, at 1280 by 800 unless it gives a size.

### Bugs, worst first

1. **Letting go with Space moves cloth that a turn has slid back onto the mat, and can spoil a perfect rug.**
   - Input: on A Plain Darn, cut from -4, 2 to -4, 4. Drag the body from -8.5, 0.5 to 0.5, 1.5, and the patch from -3.5, 2.5 to 1.5, 3.5. Press the right arrow nine times, Space, the left arrow, and R three times. The rug fills the square, and the advice says "A perfect match." Press Space.
   - Right: the cloth stays where it's shown, and the tag says £75. README.md says that Space lets go, and that a shift sews a rug that it leaves perfect.
   - Seen: both pieces jump up a square, to run from 0, -1 to 5, 4. There's no tag, and the advice says that it's a dead end.
   - One piece does it too. On a fresh Darn, press M, Space, and R four times. The remnant is shown from -4, 1 to 3, 6, and Space drops it five squares away, from -9, 0 to -2, 5. If the mouse holds it at -8.5, 0.5 instead, moving one pixel makes the same jump.
2. **While the keyboard holds the cloth, one click on Undo gives up the drag and takes back the step before it too.**
   - Input: on False Friend, press M, and drag from -9.5, 0.5 to 0.5, 0.5. Press F, M, the right arrow eleven times, the down arrow, Space and the left arrow. Click Undo.
   - Right: the remnant goes back to 0, 0, and the chalk and the promise stay, as they do with Ctrl+Z. README.md says, "A drag that's given up changes nothing, even if it's Undo that gives it up."
   - Seen: the remnant leaves the square for -10, 0, and the promise is gone.
3. **On a narrow phone, a cut can jog the whole mat.** This one is slight.
   - Input: on The Peat Stack at 320 by 568, cut from -10, 1 to -2, 1. Choose Cut again, and cut from -10, 2 to -2, 2.
   - Right: nothing moves. README.md says that cutting doesn't jog the cloth.
   - Seen: as the price goes from £108 to £89, the table's top rises 13 pixels, and the frame's corner moves about 6. A square is about 15 pixels wide. The table changed on Drystone Dyke too.

### For the owner to decide

I saw each of these. README.md allows it, or doesn't rule it out.

- **One wrong letter in a save can cost every best rug.** With two rugs made, change `"rugs"` to `"rugz"`. The page apologizes, the shelf goes from £123 to £0, and the next step erases both rugs, though their entries were whole. `"draftz"` does the same to all the work in hand.
- **Some damage gets no warning.** Change a rug's id from `"darn"` to `"darm"`, and it leaves the shelf. Change one digit of a cell's place, and the work can open with that cell cut out and moved.
- **Two tabs that save at once lose a change, even on different remnants.** Scripted clicks lost one in 6 of 6 tries at the same instant, and in none of 6 at 200 ms apart.
- **A best rug can't be brought back to the table.** After "Cut it again" and a reload, the shelf still pays for it, but there's no way to see its seams or unpick it.
- **The Turn button works in the middle of a shift, but not in the drag of one piece.** There, a second finger on it does nothing. A click while the keyboard holds the piece sends it back to where it lay, and turns it there.
- **A double click on "Next remnant" can slit the next remnant.** After the Darn it made one cut in The Drawer, which was saved.
- **A screen reader is told nothing of the cloth,** so the game can't be played with one.
