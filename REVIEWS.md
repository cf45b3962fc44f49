# Reviews

## 2027-01-09, at 0aac572

Places are in cells from the cabin's top left, and results are drunk, held, floating. Each case begins on a first visit.

### Bugs, worst first

**1. The drink leaks, and is sipped, through two walls that the picture shows as joined.**

- **Input.** Open My cup. With Wall, draw five straight strokes, from each of these places to the next: (110, 38), (90, 44), (45, 25), (45, 66), (90, 47), (110, 53). Go over them with Loving. That's a cone whose sides overlap at its neck, with no gap to be seen. Place the lip outside it, at (96, 45.5), squeeze at (68, 45), and run a trial.
- **Right answer.** 0, 200, 0, all stranded, or else a gap in the picture. The spec says that a sip takes only liquid connected to the lip. README.md says that liquid can't pass through a wall, and allowed a leak only where the picture shows a gap.
- **What it did.** The line is 26, 174, 0. A drop appears on the outside of the neck, and the drink inside turns aqua and counts as "Held at the lip".
- **How widely.** With the neck's corners at (90, 44.2) and (90, 46.8), which overlap by a whole cell, it's 22, 178, 0. At (90, 44.5) and (90, 46.5) it's 0, 200, 0. A loving box can also give 1 to 3 mL a trial where a stroke ends 2.6 to 3.4 cells from another's middle, or from its end, depending on where that falls on the grid. A wall is drawn 3.6 cells thick, so all of those overlap.

**2. A shelved cup's "took only" warning stays on show for a different cup.** This one is small.

- **Input.** In My cup, draw a closed box from (50, 35) to (70, 55), squeeze at (60, 45), and save it to the shelf. Choose it there, and wait for its trial to be called off. Press "Start a new cup", and then "Replace it".
- **Right answer.** The warning goes. README.md has it stay until "another cup is shown", and the shelved cup has given way to My cup, which wasn't the one tried.
- **What it did.** Beside an empty My cup, it still says "The cup took only 62 mL of the 200. Make it roomier, or squeeze somewhere else."

### For the owner to decide

1. **Should making room save My cup?** Draw a wall with the browser's storage full, and the page says that it couldn't be saved. Make room, then bump, start a trial, change cups and reload, and the wall is gone. It's only saved by another change to My cup. The notice stays up meanwhile, but doesn't say so.
2. **Should a lip on a wall earn a score?** README.md allows it. A sealed loving ring of radius 20, with the lip on its wall, logs 51, 149, 0, and so beats three of the ready-made cups.
3. **Is Undo fast enough for a huge drawing?** With a third of the pieces erasures, Undo or showing the cup freezes the page for about a second at 5,000 pieces, and 10 seconds at 40,000, which is near the limit of storage. With walls alone it's a second at 40,000.
4. **Should a name have to be visible?** A lone zero-width space is accepted, and so is "My cup" with a no-break space in it.

### Tried, and found right

- **The built page, in Chromium:** ten presses of Sip on 500 mL, moving the lip and bumping during a sip, and sipping a drink that new walls had squashed, each of which took 30 mL. Also replacing My cup and getting it back, 100 steps of Undo, double clicks on the questions, letting go outside the picture, odd names across a reload, and windows from 320 pixels wide to one too low to show the picture.
- **Two windows,** with 554 random steps between them. Their shelves always matched, the figures added up on every frame, and nothing panicked.
- **The world, through scratch tests:** blobs of 4 to 470 mL off the grid's lines, which moved half a cell at most in a minute. Also thrust and 30 quick bumps, trials with no cup in corners and by the padding, and sealed rings that are too small or just large enough.

Not tried: a real GPU, another browser, or two tabs saving in the same few milliseconds.
