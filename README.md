# Salt Under the Hills

This is a web page for a geology student who wants to see how salt domes and oil traps come about. It shows a cross-section through 12.8 km of the earth. You pour sediment on a buried bed of salt, and the salt creeps aside, rises in domes and bends the beds above it. Then you release oil, and watch it seep up into the traps that you've made.

## A first try
Run this in the project's folder, and open http://127.0.0.1:8080 in a browser that has WebGPU.

    stet run

1. Press the mountain beside the title, and choose **Bare salt, all yours**. You'll see a level bed of pink salt under a shallow sea.
2. Choose **Sand**, and hold the mouse down in the sky over the middle for three seconds. The heap sinks, and arrows show the salt creeping away to swell up on both sides. The figure for Salt stays at 6.912 km³.
3. Choose **Clay**, and hold at the same place for eight seconds. The clay makes a lid, and its weight pushes the sand down to the bedrock, where a label says "Salt has run out".
4. Turn on **Traps**. The sand under the lid is tinted, to show that it could hold oil.
5. Choose **Oil**, and click once near the bottom of the sand. Dark drops rise and gather under the clay. After 15 seconds the trap's label reads something like "60 of 320 million barrels". Its room depends on your pours, and there may be small traps beside it that share the oil.

From there, try **Well** to pump the oil out, **Dig** to break the trap open, or **Change** to see what would happen if the lid were sand. Point at any rock to see what it is, and press `?` for the keys.

## What's proved, and what's only tested
The four rules in SPEC.md are proved, so they hold for every landscape and whatever you do to it.

1. **The amount of salt never changes.**
2. **Salt always flows from greater pressure toward less.** That's proved of each of the five short creeps in a step of time.
3. **A basin stops sinking when the salt beneath it runs out.**
4. **Oil never passes through salt or clay,** however thin the clay is. It may go round the end of a lid, or up a well.

It's also proved that no oil goes missing, that each trap that's found is closed above its spill point and is measured correctly, and that changing a bed moves nothing.

It's only tested that domes grow, that oil climbs to the traps and finds its level, and that every trap is found. So is all that the page draws or says, and how it answers the mouse and the keys. [The proofs and the tests in full](#the-proofs-and-the-tests-in-full) has the details.

## The rules
### The world
The salt, the sediment and the oil are kept in whole millimeters, in 320 columns. The sea and the oil have no weight, and the weight of a column's rock is shared with the twelve columns on each side. Sediment isn't conserved, since you and the rivers bring it and take it away.

The rivers lay colored beds in the sea, so basins sink and collect more, while domes lift wooded hills out of the water. You can pause or hurry time, stop the rivers, color the salt by its pressure, or begin one of four landscapes. A new landscape begins at Play, with Rivers on unless it's bare salt, and keeps your tool, your rock and the other switches.

The section is *full* while the ground averages 1,660 m or more, whatever raised it. Left alone, that takes about two minutes. The rivers stop for as long as it's full, and they also wait across the whole section while you dig, though their switch stays as you set it. So they fill a hole once you let go, but only until the section is full, and it may stay open.

### Pouring and digging
You can pour sand, red sand, limestone, heavy ironstone or sealing clay. What you pour keeps its rock and its color until it has landed, whatever you choose, pour or change in the meantime. Where two rocks fall on one spot together, either may end up underneath. What lands on ground that's 2,600 m high blows away.

Dig lets the salt rise, and can break a trap open. It removes every well within 400 m, in any bed.

### Oil, springs and wells
A press of Oil opens a spring in a layer. Its oil seeps upward, and pools under arched clay or against the salt. If nothing stops it, it spurts out of the ground.

Porous beds that touch are one reservoir, whatever their rocks, their order or their thickness.
- A pool at rest has one level underside, to within 5 m, and fills all the porous rock above that level that it can reach without going below it. It's the same pool whichever bed the oil was released in.
- Oil goes down into the layer under its own only once its own is full. It never sinks through water.
- A trap spills only once it's full in all its beds.
- As a well or a leak drains a pool, the level rises in all its beds together. The pool keeps its one label while its top is under clay, down to about 7 million barrels.

A well is a pipe, and takes oil straight out of its layer whatever lies above. Wells in one column share a derrick, and each has a collar where its pipe ends.

A new spring or well replaces any that's within 400 m and in the same bed, and no other. A press has one spring or well, and carries it along as it's dragged, however fast, and from bed to bed. It's a new one at each place on the way, so it replaces those that it passes in their own beds.

### Changing a bed
With Change, or 9, a press turns a whole bed into the rock that you last chose for pouring, which is red sand at first. The button shows that rock's color, and the advice names it.
- The bed is the one that the note names at that place, even a thin clay. One press changes one bed, however long it's held and wherever it's dragged. It works at any pace and on Pause, by mouse, finger or ring.
- A change moves no rock, no salt and no oil, and no other bed changes its rock. From then on the bed looks, weighs and seals as its new rock does, and the notes and traps follow at once. On Pause, changing it back leaves the world as it was.
- It stays a bed of its own, even next to one of the same rock. So what the rivers bring or you pour on it begins another, and so does any of its old rock that's still falling.
- Springs and wells stay where they are, but give and take nothing while their bed is clay.
- A press is refused on the salt, the bedrock, the sea or the sky, on a bed that's already that rock, or where a bed with even a trace of oil would become clay.

When Change is refused for oil, a red *mark* shows the middle of that bed where it has the most oil, or the leftmost such place, and the advice mentions it. The mark follows the oil, and stays when you choose a tool. It goes at your next press on the section, with a new landscape, or once the bed is dry. A press of Well anywhere on the mark drills at its very middle, since a trace may drain from no other column.

### Traps
A *trap* is the porous rock that oil would fill under one crest, in all the beds that touch, down to its *spill point*, where oil would first get out toward another crest or the open. Clay, salt and the section's edges are walls. A crest that's open to the sea or the air is no trap, and a trap with no way out has no spill point.
- Its *room* is the oil that it holds when full, which wells don't change. Its *oil* is what's inside it now, moving or not. Its height is from its crest down to its spill point, or else to its lowest rock.
- Two traps that spill into each other at the same point are one while both are at least 98% full. That one has the higher crest, and reaches down to its own spill point.
- A wrinkle with room for less than 5 million barrels isn't shown. Where it and a neighbor spill into each other, they're one trap, full or not.
- In rock that stands still, and without wells, a trap keeps any amount of the oil inside it up to its room, and in time spills the rest, to within 5% or a million barrels.

The Traps switch, or T, starts off, and the world goes exactly the same with it on or off. While it's on, every trap is tinted, with a diamond at its spill point and a level line at that height. The line is dashed where it crosses other rock or salt. Pointing inside a trap makes it stand out, and adds its oil, its room and its height to the note.

### What the page shows
**Labels** name the domes, the places where the salt has run out, and each pool at rest, which reads "Oil trap". While Traps is on, the traps are labeled in place of the pools. Each that has a million barrels or more has a label over its crest, such as "60 of 146 million barrels". Of the rest, the five with the most room have one just under the crest, such as "Room for 282 million barrels".

Labels stay inside the window. Where two would overlap, only the first in this order is shown: pools or traps with oil (the trap with most oil first), domes, "Salt has run out", and empty traps (most room first). That goes by the amounts before they're rounded, and ties go to the left. The note under the pointer isn't a label, and may lie over one.

**The advice** under the title is the first of these that applies.
1. If the browser has no WebGPU, it says so.
2. After a refusal it says why, until your next press on the section or choice of tool.
3. While Traps is on and there's no trap, it says so.
4. While the section is full and Rivers is on, even on Pause, the advice for pouring and for Dig begins "The section is full, so the rivers have stopped."
5. Otherwise it says how to use your tool.

**The figures** give a trace of oil that would round to 0 as "under 1 million barrels".

**Any clay at all** is drawn at least two pixels thick, in any window, and pointing at it says that it's clay. The line stands on the clay's floor, so it hides a little of what's over it, and it has a pale rim where it stands out of the ground. Where there's no clay, there's no line, and on any slope it keeps within 8 pixels of its own bed, whatever lies over it. In a browser that's zoomed out below 100%, those are the screen's own pixels.

**The panels** are the title, the advice, the figures and the tools. Down to 280 pixels wide, all nine tools fit with their names apart, and the advice never overlaps the figures. In any window of at least 568 by 320, the panels keep clear of the salt, the beds and the labels, and the section doesn't shift when the advice or the figures change. In a low window, as on a phone held sideways, they're smaller and make one row at the top and one at the bottom.

**A ring** stands in for the mouse. Tab to the section, move the ring with the arrow keys, and hold Space or Enter.

## Limits
- **The world isn't saved.** A reload loses it, and a new landscape begins without asking.
- **A dome never overhangs,** since columns only move up and down.
- **Sliding rock may become another.** Rock that slides onto a younger bed may mix into it, so a dab of clay on the side of a heap can grow to many times what was poured.
- **Some oil is slow.** It takes minutes to get through the end of a bed that's a few centimeters thick, and over flat rock the last meter of a spill takes many minutes.
- **A spring can outrun its oil.** Near the spill point of a wide, flat trap, some runs over before the far side has filled.
- **A wrinkle joins just one neighbor** where three bodies of rock meet at the very same height, as at a hole in a thin clay.
- **A thin clay may not change back.** Only clay is drawn thicker than it is. So once it's another rock, it may be too thin to point at, and a press there changes the bed next to it or is refused.
- **A finger gets no note.** A touch always uses the tool, so without a mouse or keys you can't point at a rock or a trap.
- **The ring stays put when the window shrinks,** which may leave it outside, and Space or Enter still uses the tool there. An arrow key brings it back.
- **The panels have a fixed amount of room,** so much larger fonts could overrun it. From 1280 by 720 up they only have the sky, so they may cover ground that's over about 2,250 m, or its label. Only pouring raises any so high.

## The proofs and the tests in full
`stet prove` proves the claims, and `stet test` runs the tests. Many of those use Chromium, so they take over 20 minutes in all. To run one file's, name it, as in `stet test site/src/salt.tests`.

The proofs end at the numbers, and say nothing of what the page draws, or of how it turns the pointer and the keys into presses. They're about calls that return. Indexes, sizes and overflow that aren't proved safe are checked as the page runs, and a failed check is a panic, but no rule below rests on a check of its own.

### Salt and rock
These are proved, in salt.stet, world.stet and gauges.stet.
- Salt only moves in a step's five creeps, under the shared weight of the rock as the rivers have just left it. Pouring, digging and slumping move none, and the bedrock never moves.
- In a creep, no more salt crosses between two columns than would level their pressures. Some always does once the difference is worth 4 cm of salt, unless there's none left to go. A pressure can still turn round between two creeps.
- The readings behind Pressure and the arrows go by the rock that's on show. Unless more lands first, salt creeps from a higher reading to a lower one, and passes through a column the way that its arrow reads.
- A scoop of Dig takes the same bowl however many beds that cuts through, or all the rock where there's less.

The rivers, the growth of basins and domes, slumping, where a pour lands and the size of the bowl are only tested.

### Oil
A *layer* is the part of a bed that's in one column, and a *pocket* is any set of layers. Oil has three *ways* to go: along a porous bed, up into the porous layer or the air directly over it, and down into the porous layer directly under one that's full when the step begins or ends. These are proved, in column.stet, strata.stet, oilfield.stet and world.stet.
- There's never oil in clay or salt, or more in a layer than fits. All that's been released is in the rock, has leaked or has been pumped out.
- Rising, running along a bed and finding a level each keep to those ways. So seeping never changes the amount of oil under an unbroken bed of clay, or adds to it on either side of a wall of salt that's bare or has only clay over it.
- Each time that oil rises, at least a quarter of each layer's goes up, unless all the rock between it and clay is full.
- If a step leaves a pocket with no way in, it has gained no oil, unless it has a spring in it. If it has no way out, it has lost none, unless it has a well in it or the ground was worn down to its oil.
- A whole step takes no oil through a lid that's open at the ends. That's proved while the younger beds have no oil or spring, and no pool fills down from them to under the lid.
- Pouring, digging and slumping never add to a layer's oil, and only spill it if more rock is worn off than lay over it.
- A drop that's drawn only changes its bed by a way that oil could take. Drops and flecks are just for show, and hold no oil or rock.
- Given the layer and which press it is, a press of Oil or Well leaves one spring or well of its own there, and replaces just those that the rules above say.

Apart from its rising, those say where oil may go, and not how much of it does. It's only tested that each step lets oil rise, that it climbs along its bed and that a pool finds one level. So are telling presses apart, which layer a press picks, how much springs and wells give and take, that a spring inside a pool feeds its nearer edge, and which wells Dig removes.

### Change
These are proved, given which bed was pressed, in world.stet, pour.stet and mark.stet.
- That bed, and no other, takes the new rock and its weight all the way across. No rock, salt or oil moves, and changing it back at once leaves the whole world exactly as it was.
- A press is refused just when the rules above say, and then leaves the world as it was.
- A bed has a place for the mark just while it has oil, and that's the leftmost column with the most.
- A falling grain is always bound for a bed of its own rock when it lands, even if its first bed has been changed.

The rest is only tested, such as which bed and rock a press takes, that it acts once, that the grain is added to its bed, and when the mark comes and goes.

### Traps and labels
These are proved, in traps.stet and labels.stet.
- Each trap that's found is all porous rock, in one reservoir, and shares none with another. It has no opening above its spill point.
- Its room is that of its rock above that level, and is at least 5 million barrels. Its oil is the oil that's there, so it has no more than its room, and all the traps together have no more than is in the rock.
- Given the space that each label takes up, no two that are shown overlap, and each is inside the window if it could fit. One is only left out for one that's shown, is in its way and comes before it.

It's only tested that no trap is missed, where each spills, when two are one, and that one with a spill point holds what it says. So are finding what to label, each label's words, size and place, and which trap is pointed at.

### How the rest is tested
- session.tests plays generated sessions from every landscape. After each press, tick and step, it checks the oil, the pressures and the amount of rock, without using the claims' words.
- reservoir.tests and spilling.tests compare pools and traps with plain flood fills, and fill and overfill them.
- Tests in a tab with a GPU use the mouse, the keys and fingers, and read back the picture and the words. They follow the first try above, check the panels in 66 windows, and run two pages side by side with Traps on and off.

## The code
It's all in site/src.
- **The world.** Start with world.stet, which steps everything, and section.stet, which joins the salt to the strata. pool.stet finds the pools that strata.stet levels, and traps.stet finds the traps.
- **A press.** controls.stet turns the pointer and the keys into a press, and tool.stet does all that a press does. mark.stet keeps the red mark.
- **The page.** app.stet is the page, and picture/scene.stet draws the world from back to front. view.stet fits the section between the panels. seam.stet gives thin clay its shape, and so says what's seen at a place.
- **The words.** survey.stet gathers the figures, the note and the labels. features.stet finds what to label, labels.stet words the labels and keeps them apart, and advice.stet has all the advice.
- **The claims' words.** pocket.stet, enclosure.stet and load.stet never run, and define the words that the claims use. Keep them, and the tests' plain models, apart from the code that they check. A reader of the rules can skip proofs/.
- **The tests' helpers** are in helpers/. Only the two that have to reach inside a World are in world.tests.

The page uses Stet's look, icons, menus, dialog, tooltips and shortcuts. The figures are a few names and values, and not a table, and the view always shows the whole section, so there's nothing to sort, pan or zoom.
