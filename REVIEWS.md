# Reviews

## 2027-01-09, at 75a946c

I played the built site in Chromium against a separate model of the rules: about 15,000 random cuts, mends, drags, shifts, undos, redos and reloads, on all twenty remnants and at five window sizes. The cloth, the counts, the prices, the faint pattern and the dead ends all agreed with it. "From here" was followed to 287 rugs, and always kept its promise.

I also tried the keyboard, two fingers, the mouse and the keyboard together, double clicks, keys behind a dialog, Back, two tabs, a killed browser, full storage and eleven kinds of damaged save.

Places are the table's coordinates, with the frame's corner at 0, 0. Each case starts with nothing saved, at 1280 by 800 unless it gives a size.

### Bugs, worst first

1. **Letting go with Space moves cloth that a turn has slid back onto the mat, and can spoil a perfect rug.**
   - Input: on A Plain Darn, cut from -4, 2 to -4, 4. Drag the body from -8.5, 0.5 to 0.5, 1.5, and the patch from -3.5, 2.5 to 1.5, 3.5. Press the right arrow nine times, Space, the left arrow, and R three times. The rug fills the square, and the advice says "A perfect match." Press Space.
   - Right: the cloth stays where it's shown, and the tag says £75. README.md says that Space lets go, and that a shift sews a rug that it leaves perfect.
   - Seen: both pieces jump up a square, to run from 0, -1 to 5, 4. There's no tag, and the advice says that it's a dead end.
   - One piece does it too. On a fresh Darn, press M, Space, and R four times. The remnant is shown from -4, 1 to 3, 6, and Space drops it five squares away, from -9, 0 to -2, 5. If the mouse holds it at -8.5, 0.5 instead, moving one pixel makes the same jump.
2. **While the keyboard holds the cloth, one click on Undo gives up the drag and takes back the step before it too.**
   - Input: on False Friend, press M, and drag from -9.5, 0.5 to 0.5, 0.5. Press F, M, the right arrow eleven times, the down arrow, Space and the left arrow. Click Undo.
   - Right: the remnant goes back to 0, 0, and the chalk and the promise stay, as they do with Ctrl+Z. README.md says, "A drag that's given up changes nothing, even if it's Undo that gives it up."
   - Seen: the remnant leaves the square for -10, 0, and the promise is gone.
3. **On a narrow phone, a cut can jog the whole mat.** This one is slight.
   - Input: on The Peat Stack at 320 by 568, cut from -10, 1 to -2, 1. Choose Cut again, and cut from -10, 2 to -2, 2.
   - Right: nothing moves. README.md says that cutting doesn't jog the cloth.
   - Seen: as the price goes from £108 to £89, the table's top rises 13 pixels, and the frame's corner moves about 6. A square is about 15 pixels wide. The table changed on Drystone Dyke too.

### For the owner to decide

I saw each of these. README.md allows it, or doesn't rule it out.

- **One wrong letter in a save can cost every best rug.** With two rugs made, change `"rugs"` to `"rugz"`. The page apologizes, the shelf goes from £123 to £0, and the next step erases both rugs, though their entries were whole. `"draftz"` does the same to all the work in hand.
- **Some damage gets no warning.** Change a rug's id from `"darn"` to `"darm"`, and it leaves the shelf. Change one digit of a cell's place, and the work can open with that cell cut out and moved.
- **Two tabs that save at once lose a change, even on different remnants.** Scripted clicks lost one in 6 of 6 tries at the same instant, and in none of 6 at 200 ms apart.
- **A best rug can't be brought back to the table.** After "Cut it again" and a reload, the shelf still pays for it, but there's no way to see its seams or unpick it.
- **The Turn button works in the middle of a shift, but not in the drag of one piece.** There, a second finger on it does nothing. A click while the keyboard holds the piece sends it back to where it lay, and turns it there.
- **A double click on "Next remnant" can slit the next remnant.** After the Darn it made one cut in The Drawer, which was saved.
- **A screen reader is told nothing of the cloth,** so the game can't be played with one.

## 2027-01-09, a second review, at 7f6ac18

The code is as it was, so the three bugs above are still there. I looked where that review didn't, in the built site in Chromium:

- The first moments after a crash, a second crash, blocked storage, a frozen tab, and a page that Back brings out of the browser's cache.
- All twenty remnants at 46 window sizes, whole, cut to single cells, sewn and unpicked. The tag was never clipped, and never covered the rug.
- Dark mode, forced colors, a scrolled page, a wobbling finger, odd addresses, and where the focus goes after a button.
- Speed with all twenty rugs saved, on a processor slowed four times. Nothing held the page for over 0.4 seconds.
- The weave across six rugs' half-turned seams, in screenshots. Its ribs meet.
- The targets, by a separate search of every way to cut. It could beat none of the twenty.

Places and sizes are given as above.

### Bugs, worst first

1. **After a crash, a click as the page opens loses the work and the best rugs that the crash had put at risk, with no warning.**
   - Input: on A Plain Darn, cut from -4, 2 to -4, 4, and wait 8 seconds. Drag the body from -8.5, 0.5 to 0.5, 0.5, and the patch from -3.5, 2.5 to 1.5, 2.5. Wait 4 seconds. The shelf says £75. Kill the browser, as test/crash.py does. Start it again, open `?remnant=drawer`, and click at -6, 0.5 five times a second while it loads.
   - Right: The Drawer has a slit, and the shelf still says £75. README.md says that the work and the best rug "outlast its crashing".
   - Seen: in 9 of 10 tries, the shelf says "0 of 20 rugs made", and the Darn is back at its first cut. There's no apology, and a reload brings nothing back. With no clicks, the rug was kept each time.
   - It takes a step very soon after the table is drawn. Left alone, the lost work came back about 60 ms after that, or 160 ms on the slowed processor, where 6 of 6 tries lost the rug.
2. **The price tag's buttons work while it's invisible, so a click on the empty mat can undo the whole rug.**
   - Input: finish the Darn as in bug 1. Within 0.9 seconds, click at -6.5, 3.8, where nothing is shown but the mat.
   - Right: nothing happens, since there's no button to be seen, and a sewn rug's table is locked.
   - Seen: it presses "Cut it again", and the rug is an uncut remnant once more. The shelf keeps its price. Undo brings the rug back, but only until a reload or a change of remnant.
3. **In a window from 916 to 945 pixels wide, Hint jogs the mat and jumps from under the pointer.** This one is slight.
   - Input: on The Drawer at 930 by 700, click Hint twice without moving the mouse.
   - Right: the cloth stays still, as layout.tests asks of a hint at its own size, and all of the cutting is chalked.
   - Seen: the first click breaks the toolbar into two rows. The cloth rises 19 pixels, the button moves 170 to the left, and the second click misses it.

The first review's bug 3 isn't only on narrow phones. On Rowan and Cream at 640 by 360, cut from x = -10 to -2 along y = 1, and then along y = 2, with Cut chosen each time. The frame rises 14 pixels, which is over a square, and grows by an eighth. The mat also changes with the cuts on The Ragged Edge at 344 by 882, and on Spring Tide at 600 by 960.

### For the owner to decide

I saw each of these. README.md allows it, or doesn't rule it out.

- **The dead-end advice can ask for a drag that can't help, even on the first remnant.** On A Plain Darn, press M, tap -5.5, 2.5, and drag from there to 2.5, 2.5. The advice says to drag a bare square. But the turned remnant is as tall as the mat, so it only slides sideways, and all seven places where it's laid are dead ends. It has to be turned or cut, and the advice says neither. By my search, the same goes for About Face, The Stile, The Wool Comb, Rowan Hedge and Spring Tide.
- **The warning that a save failed comes only once.** With storage full at 320 by 568, it covers the toolbar, so the player has to dismiss it. A rug that's finished after that gets no warning. The shelf says £75, and £0 after a reload.
- **A finished rug can be on the table and missing from the shelf.** Finish the Darn, and cut the last 40 letters off the save. The page apologizes, and opens the rug with its £75 tag. The shelf stays at £0, even after "Unpick" and "Sew it up", and after a later save has cleared the apology.
- **The plain address doesn't always open the remnant that's expected.** Finish the Darn there, choose "Next remnant", make a cut and reload. Back then stays on The Drawer. If the browser is killed in place of the reload, the plain address can open the Darn, though The Drawer was the last worked on.
- **On a small phone, a tap that slips 4 pixels doesn't turn a piece,** and does nothing else either. That was on The Laird's Rug at 320 by 568 and 844 by 340.
- **After "Cut it again" by the keyboard, the arrows do nothing** until the player tabs back to the table. "Unpick" and "Next remnant" both give it the focus.
