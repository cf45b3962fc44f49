# Reviews

## 2027-01-09, at 0aac572

Places are in cells from the cabin's top left, and results are drunk, held, floating. Each case begins on a first visit.

### Bugs, worst first

**1. The drink leaks, and is sipped, through two walls that the picture shows as joined.**

- **Input.** Open My cup. With Wall, draw five straight strokes, from each of these places to the next: (110, 38), (90, 44), (45, 25), (45, 66), (90, 47), (110, 53). Go over them with Loving. That's a cone whose sides overlap at its neck, with no gap to be seen. Place the lip outside it, at (96, 45.5), squeeze at (68, 45), and run a trial.
- **Right answer.** 0, 200, 0, all stranded, or else a gap in the picture. The spec says that a sip takes only liquid connected to the lip. README.md says that liquid can't pass through a wall, and allowed a leak only where the picture shows a gap.
- **What it did.** The line is 26, 174, 0. A drop appears on the outside of the neck, and the drink inside turns aqua and counts as "Held at the lip".
- **How widely.** With the neck's corners at (90, 44.2) and (90, 46.8), which overlap by a whole cell, it's 22, 178, 0. At (90, 44.5) and (90, 46.5) it's 0, 200, 0. A loving box can also give 1 to 3 mL a trial where a stroke ends 2.6 to 3.4 cells from another's middle, or from its end, depending on where that falls on the grid. A wall is drawn 3.6 cells thick, so all of those overlap.

**2. A shelved cup's "took only" warning stays on show for a different cup.** This one is small.

- **Input.** In My cup, draw a closed box from (50, 35) to (70, 55), squeeze at (60, 45), and save it to the shelf. Choose it there, and wait for its trial to be called off. Press "Start a new cup", and then "Replace it".
- **Right answer.** The warning goes. README.md has it stay until "another cup is shown", and the shelved cup has given way to My cup, which wasn't the one tried.
- **What it did.** Beside an empty My cup, it still says "The cup took only 62 mL of the 200. Make it roomier, or squeeze somewhere else."

### For the owner to decide

1. **Should making room save My cup?** Draw a wall with the browser's storage full, and the page says that it couldn't be saved. Make room, then bump, start a trial, change cups and reload, and the wall is gone. It's only saved by another change to My cup. The notice stays up meanwhile, but doesn't say so.
2. **Should a lip on a wall earn a score?** README.md allows it. A sealed loving ring of radius 20, with the lip on its wall, logs 51, 149, 0, and so beats three of the ready-made cups.
3. **Is Undo fast enough for a huge drawing?** With a third of the pieces erasures, Undo or showing the cup freezes the page for about a second at 5,000 pieces, and 10 seconds at 40,000, which is near the limit of storage. With walls alone it's a second at 40,000.
4. **Should a name have to be visible?** A lone zero-width space is accepted, and so is "My cup" with a no-break space in it.

### Tried, and found right

- **The built page, in Chromium:** ten presses of Sip on 500 mL, moving the lip and bumping during a sip, and sipping a drink that new walls had squashed, each of which took 30 mL. Also replacing My cup and getting it back, 100 steps of Undo, double clicks on the questions, letting go outside the picture, odd names across a reload, and windows from 320 pixels wide to one too low to show the picture.
- **Two windows,** with 554 random steps between them. Their shelves always matched, the figures added up on every frame, and nothing panicked.
- **The world, through scratch tests:** blobs of 4 to 470 mL off the grid's lines, which moved half a cell at most in a minute. Also thrust and 30 quick bumps, trials with no cup in corners and by the padding, and sealed rings that are too small or just large enough.

Not tried: a real GPU, another browser, or two tabs saving in the same few milliseconds.

## 2027-01-09, a second look, at 66e1ed4

Places and results are as above, and each case begins on a first visit. The code hasn't changed since that review, so its bugs are still open.

### Bugs

**1. On a loving wall, a drop that's far from the lip counts as at the lip, and is sipped, with no drink to be seen between them.**

- **Input.** Open My cup. With Wall, draw one straight stroke from (10, 50) to (134, 50), and go over it with Loving. Place the lip at (125, 47), squeeze at (25, 46) for a third of a second, and wait 30 seconds. Then sip 20 times, 2 seconds apart.
- **Right answer.** The drop is blue and stranded, and Drunk stays at 0, or else the picture shows drink all the way to the lip. The spec says that a sip takes only liquid connected to the lip, and README.md has the drink aqua only while it's connected.
- **What it did.** The picture has one drop, which ends about 75 cells from the pink ring, and the wall between them looks dry. Yet the drop turns aqua, all 35 mL is "Held at the lip", and the sips take 3 mL. The claims allow this, since none says that a wet cell can be seen.
- **A small drink vanishes altogether.** Draw four such loving walls, at heights 15, 35.25, 55.5 and 75.75. Squeeze for a twentieth of a second 4 cells above each, at 70 across, and wait 40 seconds. The figures have 28 mL stranded, and the picture has no drink at all.
- **How widely.** It depends on where the wall falls on the grid. Of eight heights from 50 to 50.875, five had the far drop at the lip, at 30 seconds or after 30 sips. With a bare wall, none did.

### For the owner to decide

1. **Should no cup at all score 180 mL?** Open My cup, place the lip at (36, 70), and run a trial. The bump is always the same, and the drink bounces off the padding and drifts to the lip. The line is 180, 0, 20, which beats four of the seven ready-made cups. All 20 places tried from (35, 69) to (39, 72) give 165 or more. That breaks no rule in README.md, but the last ticket says "A cup should have to keep its drink through the bump to do well."
2. **Should half a cell change a score this much?** Moved down by half a cell, with its lip and spout, the Scallop goes from 186, 14, 0 to 164, 36, 0, and the Waxed cone from 0, 0, 200 to 0, 200, 0. The other five change by 4 mL at most.
3. **Should the warning of a lost score outlast another cup's trial?** With storage full, try a shelved cup, and the shelf says that its score couldn't be stored. Let the Waxed cone's trial finish, and the warning goes, though storage is still full and the cup has no score.

### Tried, and found right

- **The built page, in Chromium:** keys before any click, after Undo is disabled, and while a question is open. Two fingers and a canceled touch at a phone's size. Storage turned off, and going Back to the page after another window has drawn. Names with accents, ß, markup and 24 emoji. Sorting a logbook of 13 lines, and then saving one of them. A copy of the Nautilus was the same cup, with the same score, after a reload.
- **The world, through scratch tests:** drops on bare and loving walls and channels at seven slants, which crept less than 3 cells in 30 seconds. Also the smallest drops off the grid's lines, 60 drops at once under thrust, and 200 bumps. Nothing panicked.

Not tried: a real GPU, a real touch screen, or another browser.
