# Reviews

## 2027-01-09, at 915c015
Two small bugs, both in the page. None was found in the salt, the oil, the traps or the rules of Change.

Places are in pixels from the window's top left. Each case begins on a newly opened page at 1280 by 720, with Rivers off and Traps on, unless it says otherwise.

### Bugs
**1. On a phone held sideways, labels are printed under the figures and the tools.**
- *Input:* At 667 by 375, press Oil once at (172, 150), and wait five seconds. Then run on Fast for a minute, and with Rivers on for three seconds more.
- *Right answer:* The labels and the figures can be read. README.md says that domes, traps and places where the salt has run out are labeled, and the owner has had overlapping words mended before.
- *What it did:* The figures cover the top of the right dome. After the five seconds, "Oil in the rock 60 million barrels" is printed across "Room for 288 million barrels", and "Room for 238 million barrels" is under the panel too. By the end, "Salt has run out" lies under the word "Dig", and the tools cover the bottom of the deepest basin. More is covered at 568 by 320.

**2. Once the window shrinks, the ring is lost, and Enter uses the tool outside the window.**
- *Input:* Pause, and choose Ironstone and then Change. With the focus on the section, press the right arrow 40 times. Make the window 800 by 720, and press Enter.
- *Right answer:* The ring stays in sight, and the tool is only used where she can see it. The ring is all that shows her where Enter will act, or that the section has the focus.
- *What it did:* The ring stayed at x = 1120, so none was shown, though a note was at the window's edge. Enter turned the upper clay into ironstone, all the way across.

### For the owner to decide
README.md names both of these gaps.
- **A bed that she has pumped dry may still be refused as clay.** Press Oil once at (330, 392), in the lowest sand, and wait 15 seconds. Drill a well at the same place, and run on Fast for three minutes. "Pumped" reads all 60 million barrels, and no oil can be seen. But "under 1 million barrels" stays in the rock, and Change still refuses to make that bed clay. Nothing shows her where the trace is. Should a trace count?
- **Trying to undo the change of a thin clay can change another bed, with no warning.** Make the meter of clay as in the ticket's case 7, and pause. Pour ironstone at (320, 240) for half a second, and let it land. Change the line at (320, 270) into sand. Then choose Clay and Change, and press the same place. The whole heap of ironstone becomes clay, and the old lid stays sand. Without the heap, the second press is refused as sea or sky, and even at 8.1 km the sand is only one pixel thick. Should she always be able to change such a bed back?

### What was tried
- The built page in Chromium: the keys on a fresh page, in Help and in the menu, opening Help or pressing a second button during a hold, and some 700 random keys, presses, new landscapes and windows from 120 by 90 to 2560 by 1300. Nothing panicked, and the salt always read 6.912 km³.
- About 150 poured beds, with oil and Traps, on Fast. A frame took 15 ms, without the GPU's drawing.
- 80 random sessions of changing, digging, pouring and oil, in the three landscapes that have rivers, with the rock then held still. In 72, every pool was level and labeled within a minute. Seven more were level within 20 minutes, and the last was still leaking its last 2 million barrels. Two very large pools in "The first sands" had no "Oil trap" label for the first few minutes.
- Up to six more changes in each of 24 of those worlds. Each could be undone exactly, and the traps matched the flood fills of spilling.tests.
- The ticket's cases 7 and 8, and pictures of the page in windows from 280 by 600 to 1280 by 720.
