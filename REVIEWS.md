# Reviews

## 2027-01-09, at 915c015
Two small bugs, both in the page. None was found in the salt, the oil, the traps or the rules of Change.

Places are in pixels from the window's top left. Each case begins on a newly opened page at 1280 by 720, with Rivers off and Traps on, unless it says otherwise.

### Bugs
**1. On a phone held sideways, labels are printed under the figures and the tools.**
- *Input:* At 667 by 375, press Oil once at (172, 150), and wait five seconds. Then run on Fast for a minute, and with Rivers on for three seconds more.
- *Right answer:* The labels and the figures can be read. README.md says that domes, traps and places where the salt has run out are labeled, and the owner has had overlapping words mended before.
- *What it did:* The figures cover the top of the right dome. After the five seconds, "Oil in the rock 60 million barrels" is printed across "Room for 288 million barrels", and "Room for 238 million barrels" is under the panel too. By the end, "Salt has run out" lies under the word "Dig", and the tools cover the bottom of the deepest basin. More is covered at 568 by 320.

**2. Once the window shrinks, the ring is lost, and Enter uses the tool outside the window.**
- *Input:* Pause, and choose Ironstone and then Change. With the focus on the section, press the right arrow 40 times. Make the window 800 by 720, and press Enter.
- *Right answer:* The ring stays in sight, and the tool is only used where she can see it. The ring is all that shows her where Enter will act, or that the section has the focus.
- *What it did:* The ring stayed at x = 1120, so none was shown, though a note was at the window's edge. Enter turned the upper clay into ironstone, all the way across.

### For the owner to decide
README.md names both of these gaps.
- **A bed that she has pumped dry may still be refused as clay.** Press Oil once at (330, 392), in the lowest sand, and wait 15 seconds. Drill a well at the same place, and run on Fast for three minutes. "Pumped" reads all 60 million barrels, and no oil can be seen. But "under 1 million barrels" stays in the rock, and Change still refuses to make that bed clay. Nothing shows her where the trace is. Should a trace count?
- **Trying to undo the change of a thin clay can change another bed, with no warning.** Make the meter of clay as in the ticket's case 7, and pause. Pour ironstone at (320, 240) for half a second, and let it land. Change the line at (320, 270) into sand. Then choose Clay and Change, and press the same place. The whole heap of ironstone becomes clay, and the old lid stays sand. Without the heap, the second press is refused as sea or sky, and even at 8.1 km the sand is only one pixel thick. Should she always be able to change such a bed back?

### What was tried
- The built page in Chromium: the keys on a fresh page, in Help and in the menu, opening Help or pressing a second button during a hold, and some 700 random keys, presses, new landscapes and windows from 120 by 90 to 2560 by 1300. Nothing panicked, and the salt always read 6.912 km³.
- About 150 poured beds, with oil and Traps, on Fast. A frame took 15 ms, without the GPU's drawing.
- 80 random sessions of changing, digging, pouring and oil, in the three landscapes that have rivers, with the rock then held still. In 72, every pool was level and labeled within a minute. Seven more were level within 20 minutes, and the last was still leaking its last 2 million barrels. Two very large pools in "The first sands" had no "Oil trap" label for the first few minutes.
- Up to six more changes in each of 24 of those worlds. Each could be undone exactly, and the traps matched the flood fills of spilling.tests.
- The ticket's cases 7 and 8, and pictures of the page in windows from 280 by 600 to 1280 by 720.

## 2027-01-09, again, at 4690280
Two more small bugs. This review looked where the first didn't: at steep ground, a section that's full, rock that moves under the oil, tools that are used twice, and touch. It found none in the amounts of salt or oil, or in the traps.

Places are in pixels, as above. Each case begins on a newly opened page at 1280 by 720, at Play and with Rivers on, unless it says otherwise.

### Bugs
**1. Beside a cliff, a needle of clay that isn't there stands in the sky, and Change acts on it.**
- *Input:* Turn Rivers off, and pause. Hold Dig at (810, 100) for eight seconds, and wait ten. Point at (847, 254). Then choose Ironstone and Change, and press (847, 260).
- *Right answer:* Both places are in the sky, above the sea at y = 283 and about 100 pixels above the ground. README.md says that where there's no clay there's no line, and that Change does nothing on the sea or the sky. So there should be no needle and no note, and the press should be refused.
- *What it did:* It drew a needle of clay from the hole's right wall, through the sea and up to y = 230, which is some 400 m over the ground. The note in the sky read "Clay, 15 m down". The press turned the upper clay into ironstone, all the way across. Shorter needles come without Dig or Pause, as in the sliding ironstone below.

**2. Once she has poured on a full section, the rivers don't fill her hole, and the advice says that they have.**
- *Input:* Run on Fast for 30 seconds, and go back to Play. Pour red sand at (300, 100) for three seconds, and wait three. Hold Dig at (810, 100) for two seconds. Choose Sand, and run on Fast for a minute.
- *Right answer:* The hole fills. README.md says that the rivers "fill the hole once you let go", with no exception, and without the pour they do fill most of it. If they're meant to have stopped, README.md and the page should say so.
- *What it did:* After 72 million years the hole was still about 300 m deep, with the Rivers switch on. The advice read "The rivers have filled the basins." It says that with Rivers off from the start too, after two minutes of pouring ironstone on the left half, beside a basin hundreds of meters deep.

### For the owner to decide
- **Sliding rock can turn into a lot of clay.** README.md says that it "may mix" into a younger bed. In "Bare salt", pour ironstone at (640, 100) for ten seconds, and then clay at (680, 100) for a tenth of a second. A minute later there's a thick wedge of clay on each side of the heap. Measured in the world's own figures, the same pours left 11 times the clay that was poured, and a tenth of the ironstone was gone. Should porous rock ever become a seal by sliding?
- **A second spring or well within 400 m removes the first, even in another bed, with no warning.** Neither README.md nor Help says so, and stacked traps are what a dome has. Turn Rivers off, and pause. Press Oil at (330, 392) and at (330, 332), and play: the lower trap gets nothing, and 60 million barrels are released in all. With five seconds of Play between the presses, each gets 60. Then drill at (335, 380), and three seconds later at (360, 330). The first derrick goes, and its pool stays at 53. Should both be kept, when they're in different beds?
- **A finger never gets the note.** At 390 by 844 with touch, there was none during a press, a drag or after it, and the press used the tool. So on a phone she can't see what a rock is, or the figures of a trap that has no label, though Help says to point inside one. Should a finger have a way to point?

### What was tried
- The built page in Chromium, with its picture: touch at three times the pixel density, Caps Lock, Shift and Ctrl with the shortcuts, closing the menu by a press on the section, notes at both edges, and losing the GPU. "Old salt walls" took under a second to make.
- Both sealed reservoirs filled to the brim, with 4,374 million barrels. A frame on Fast took 11 ms, and 37 ms with 26 springs, without the GPU's drawing. Ironstone piled high on half of the section, with the other half dug bare. Nothing panicked, and the salt always read 6.912 km³.
- 24 landscapes with a hole dug, then filled with oil and held still. No trap was drained below its room by more than README.md allows. The rest can take over ten minutes to run out.
- 144 pools pumped from the crest, in six landscapes, with Rivers on and off. None had two labels, and none kept more than 8 million barrels. One trap's label was briefly lost at 13 million, and one pool had no label at its crest before the well.
- The labels on every frame, for a minute after each of 32 springs, with Rivers on. Those of Traps were steady. "Oil trap" can blink for half a second as a pool settles.
