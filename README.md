# Salt Under the Hills

A cross-section through 12.8 km of the earth, drawn by WebGPU. A sea lays colored beds on a buried bed of salt. The basins sink and collect more, and the salt that they drive aside rises in domes, which bend the beds and lift wooded hills out of the water. Left alone, the section fills in about two minutes.

    stet run     # serves it at http://127.0.0.1:8080, for a browser that has WebGPU
    stet prove   # proves the rules
    stet test    # runs the tests, some of them in Chromium

## What you can do
- **Pour** sand, red sand, limestone, heavy ironstone or sealing clay, and watch the salt creep out from under it. What you pour keeps its rock and its color until it has landed, whatever you choose or pour in the meantime. Where two rocks fall on one spot together, either may end up underneath. Rock that later slides onto a younger bed may mix into that bed. What lands on ground that's 2,600 m high blows away.
- **Dig,** which lets the salt rise, and can break a trap open. The rivers wait across the whole section while you dig, and go back to filling the hole once you let go, unless the section is full. Their switch stays as you set it.
- **Release oil** into a layer. It seeps upward, and pools under arched clay or against the salt. If nothing stops it, it spurts out of the ground. Even the thinnest clay seals.
- **Drill a well** into a pool, and pump it dry.
- **Change** a whole bed into another rock, to see what would happen if it were clay, or if a lid were sand.
- **Map the traps** before you drill. Traps shows each one, how much it can hold and where it spills.
- Pause or hurry time, stop the rivers, color the salt by its pressure, or begin again from one of four landscapes, down to bare salt. Point at any rock to see what it is, and press `?` for the keys.
- Work without a mouse: Tab to the section, move the ring with the arrow keys, and hold Space or Enter.

Domes, oil traps and places where the salt has run out are labeled. Where two labels would overlap, one is shown: a trap before a dome, a dome before "Salt has run out", and of two alike, the one on the left. The note under the pointer isn't a label, and may lie over one. In the figures, a trace of oil that would round to 0 reads "under 1 million barrels".

In a window down to 280 pixels wide, all nine tools fit with their names apart, and the advice never overlaps the figures.

In any window of at least 568 by 320, the title, the advice, the figures and the tools keep clear of the salt, the beds and the labels, and the section doesn't shift when the advice or the figures change. In a low window, as on a phone held sideways, they're smaller and make one row at the top and one at the bottom. From 1280 by 720 up, the window makes no more room for them than its sky gives, so they may cover ground that's over about 2,250 m, or its label. Only pouring raises any so high.

The world isn't saved, so a reload loses it, and a new landscape begins without asking.

## Limits
- **The ring after a window shrinks.** It stays where it was, which may be outside the window, and Space or Enter still uses the tool there. An arrow key brings it back.
- **Sliding rock may become clay.** Rock that slides onto a younger bed mixes into it, so a dab of clay on the side of a heap can grow to many times what was poured.
- **Changing a thin clay back.** Only clay is drawn thicker than it is. So once a thin clay is another rock, it may be too thin to point at, and a press there changes the bed next to it or is refused.
- **A finger gets no note.** A touch always uses the tool, so without a mouse or keys you can't point at a rock or a trap.

## The rules
The salt, the sediment and the oil are kept in whole millimeters, in 320 columns.

The sea has no weight, and a column's load is shared with its neighbors.

The section is *full* while the ground averages 1,660 m or more, whatever raised it, and the rivers stop for as long as it is. So they only bring back as much as takes it to that height, and a hole may stay open. While it's full and Rivers is on, even on Pause, the advice for pouring and for Dig begins "The section is full, so the rivers have stopped." A refusal and "There's no trap here" come before that.

Porous beds that touch are one reservoir, whatever their rocks, their order or their thickness.
- A pool at rest has one level underside, to within 5 m, and fills all the porous rock above that level that it can reach without going below it. It's the same pool whichever bed the oil was released in.
- A trap spills only once it's full in all its beds.
- As a well or a leak drains a pool, the level rises in all its beds together. It keeps its one label while its top is under clay, down to about 7 million barrels.
- Oil goes down into the layer under its own only once its own is full. It never sinks through water.

A new spring or well replaces any that's within 400 m and in the same bed, and no other. Dig removes every well within 400 m, in any bed.
- A press has one spring or well, and carries it along as it's dragged, however fast, and from bed to bed. It's a new one at each place on the way, so it replaces those that it passes in their own beds.
- Wells in one column share a derrick, and each has a collar where its pipe ends.

Any clay at all is drawn at least two pixels thick, in any window, and pointing at it says that it's clay. The line stands on the clay's floor, so it hides a little of what's over it, and it has a pale rim where it stands out of the ground. Where there's no clay, there's no line, and on any slope it keeps within 8 pixels of its own bed, whatever lies over it. In a browser that's zoomed out below 100%, those are the screen's own pixels.

### Changing a bed
With Change, or 9, a press on a bed turns that whole bed, across the section, into the rock that you last chose for pouring, which is red sand at first. The button shows that rock's color, and the advice names it.
- The bed is the one that the note names at that place, even a thin clay.
- One press changes one bed, however long it's held and wherever it's dragged. It works at any pace and on Pause, by mouse, finger or ring.
- A change moves no rock, no salt and no oil, and no other bed changes its rock. From then on the bed looks, weighs and seals as its new rock does, and the notes and traps follow at once.
- It stays a bed of its own, even next to one of the same rock. So what the rivers bring or you pour on a changed bed begins another, and so does any of its old rock that's still falling.
- On Pause, changing a bed and then changing it back leaves the world as it was.
- Springs and wells stay where they are, but give and take nothing while their bed is clay.
- Nothing happens on the salt, the bedrock, the sea or the sky, on a bed that's already that rock, or where a bed with any oil in it would become clay. The advice then says why, in place of any other, until your next press on the section or choice of tool.
- Even a trace of oil counts. When Change is refused for oil, a red mark shows the middle of that bed where it has the most oil, or the leftmost such place, and the advice mentions it. The mark follows the oil, and stays when you choose a tool. It goes at your next press on the section, with a new landscape, or once the bed is dry.
- A press of Well anywhere on the mark drills at its very middle, since a trace may drain from no other column.

### Traps
A *trap* is the porous rock that oil would fill under one crest, in all the beds that touch, down to its *spill point*, where oil would first get out toward another crest or the open. Clay, salt and the section's edges are walls. A crest that's open to the sea or the air is no trap, and a trap with no way out has no spill point.
- Its *room* is the oil that it holds when full, which wells don't change. Its *oil* is what's inside it now, moving or not. Its height is from its crest down to its spill point, or else to its lowest rock.
- Two traps that spill into each other at the same point are one while both are at least 98% full. That one has the higher crest, and reaches down to its own spill point.
- A wrinkle with room for less than 5 million barrels isn't shown. Where it and a neighbor spill into each other, they're one trap, full or not.
- In rock that stands still, and without wells, a trap keeps any amount up to its room and in time spills the rest, to within 5% or a million barrels. That's of oil that's inside it. A spring near the spill point of a wide, flat trap gives oil faster than it can spread, so some runs over before the far side has filled. And over flat rock, the last meter of a spill takes many minutes.
- Where three bodies of rock meet at the very same height, as at a hole in a thin clay, a wrinkle joins just one of the others.

The Traps switch, or T, starts off and keeps its setting in a new landscape. The world goes exactly the same with it on or off. While it's on:
- Every trap is tinted, with a level line at its spill point's height and a mark at that point. The line is dashed where it crosses other rock or salt. Pointing inside one makes it stand out, and adds its oil, its room and its height to the note.
- In place of "Oil trap", each trap with a million barrels or more has a label such as "60 of 146 million barrels". Of the rest, the five with the most room have one such as "Room for 282 million barrels". An empty trap's label hangs just under its crest, and one with oil has its label over it.
- Labels stay inside the window. Where two would overlap, the order is traps with oil (most oil first), domes, "Salt has run out", and then empty traps (most room first). That goes by the amounts before they're rounded, and ties go to the left.
- Where there's no trap, the advice under the title says so.

### Proved
Of the salt (salt.stet), which moves in short creeps:
- The amount of salt never changes.
- In a creep, salt only crosses from one column to the next from greater pressure toward less, and no more crosses than would level the two. It always does cross once the difference is worth 4 cm of salt, unless the column that it would leave has run out.
- The bedrock never moves, and a column whose salt has run out sinks no further.

Of the salt in the whole world (world.stet, load.stet and gauges.stet):
- A step of time moves the salt by five creeps and in no other way, with the rivers on or off. Pouring, digging and slumping move none.
- The loads in those creeps are the weight of the rock, once the rivers have done that step's work. Rock is stiff, so a column's weight is shared with the twelve columns on each side. The weight of the sea and of the oil is left out.
- The readings behind Pressure and the arrows go by the rock that's on show. Salt that's about to creep goes from a higher reading to a lower one, and where it passes through a column, it goes the way that the arrow reads.

Of the oil (column.stet, pool.stet and strata.stet):
- There's never oil in clay, or more in a layer than fits. The salt has no place to hold any.
- As oil rises in a column, none gets past clay, however thin that is, and none drops into an older bed.
- Only clay holds it down. Each time that a column's oil rises, at least a quarter of each layer's goes up, however thin the beds in its way are, unless all the rock between it and clay is full.
- As it runs along a bed, it keeps to that bed, and only goes where it's porous and unbroken.
- As a pool finds its level, oil only changes its bed where a full layer lies directly on a porous one.
- So seeping never changes the amount of oil under an unbroken bed of clay. Nor does it add to the oil on either side of a wall, where the salt is bare or has only clay over it.
- All the oil that's been released is in the rock, has leaked or has been pumped out.

Of the oil in the whole world (world.stet, oilfield.stet and pocket.stet), with its rivers, slumps, springs and wells. A *layer* is the part of a bed that's in one column, and a *pocket* is any set of layers. Oil has three *ways* to go: along a porous bed, up into the porous layer or the air directly over it, and down into the porous layer directly under it. The way down is only open from a layer that's full of oil when the step begins or ends.
- If a step leaves a pocket with no way in, the pocket has gained no oil, unless it has a spring in it. So oil never sinks through water or jumps a gap in its bed, and no spring sends any across salt or clay.
- If a step leaves a pocket with no way out, the pocket has lost no oil, unless it has a well in it or the ground was worn down to its oil in that step. So a trap that's sealed all round keeps its oil. That a trap with a spill point does is only tested.
- Oil may go round a lid that's open at the ends, but never through it. That's proved of its rising, running and leveling, each by itself. Of a whole step, it's proved while the beds that are younger than the lid have no oil or spring, and no pool fills down from them to under it.
- Pouring, digging and slumping never add to a layer's oil, and only spill it if more rock is worn off its column than lay over it.
- A drop that's drawn only changes its bed by a way that oil could take.

Of springs and wells (oilfield.stet), given the layer and which press it is:
- A press of Oil or Well leaves just one spring or well of its own, in that layer, and no other within 400 m in that bed.
- It leaves every other press's as it was, if that's in another bed or further off. A new spring changes no well, and a new well no spring.

Of digging (world.stet):
- A scoop takes no salt. It takes the same bowl out of the rock however many beds that cuts through, or all the rock where there's less.

Of changing a bed (world.stet, strata.stet and pour.stet), given which bed was pressed:
- That bed is of the new rock all the way across, and weighs as that rock does. No other bed changes its rock, every layer keeps its thickness and its oil, and no salt moves.
- A bed is refused just when it's that rock already, or has oil in it and would become clay. Whatever isn't a bed is refused too, and a refusal changes nothing.
- Changing a bed and at once changing it back leaves the whole world exactly as it was. That this holds with a wait on Pause in between is only tested.
- A bed has a place for the mark just while it has oil. No column of that bed has more, and none further left has as much (mark.stet).
- A falling grain is always bound for a bed of its own rock when it lands, even if the bed that it was poured into has been changed. That it's then added to that bed is only tested.

Of each trap that's found (traps.stet and enclosure.stet):
- It's all porous rock, in one reservoir, so it never includes or reaches across salt or clay. No rock is in two traps.
- It has no opening above its spill point. None of it is open to the sea or the air, and it includes all the porous rock that it touches above that level.
- Its room is that of its rock above that level, and is at least 5 million barrels. Its oil is the oil that's in that rock.
- It has no more oil than room, and all the traps together have no more than is in the rock.

Of the labels (labels.stet), given the room that each takes up:
- No two that are shown overlap. One is only left out if it would overlap one that's shown and comes before it.
- Each is inside the window, if it could fit there. That it's clear of the figures and the tools is only tested.

### Where the proofs stop
- The rule of greater pressure toward less is about each creep. A pressure can turn round between two of a step's five, and rock can land between a picture and the next creep.
- Apart from its rising in a column, the oil's rules say where oil may go, and not how much of it goes, or that it runs uphill. A pocket with a spring in it is let off the rule about gaining, and one with a well the rule about losing.
- They're about calls that return. Indexes, sizes and overflow that aren't proved safe are checked as the page runs, and a failed check is a panic. None of the rules above rests on a check of its own at run time.
- They end at the numbers. Nothing is proved of what the page draws, or of how it turns the pointer and the keys into presses.

### Only tested
- That each step lets the oil rise, and that it runs along its bed and climbs toward traps.
- That a pool finds one level in all its beds, about as soon as it would in one, and that a trap spills no more than it can't hold. reservoir.tests draws beds from a millimeter to 60 m thick, and compares each pool with a plain flood fill or with its known shape.
- Telling one press from the next, and which wells Dig removes.
- Which layer a press puts a spring or a well in, how much those give and take, and that a spring inside a pool sends its oil to the pool's nearer edge.
- That basins collect sediment and sink to the bedrock, that domes grow, and that heaps slump and lose no rock.
- That what's poured lands as the rock that was poured, and near the pointer, however deep the sea is.
- When the rivers wait or stop, how much they bring, and when the advice says that the section is full.
- The size of the bowl, and that a dig cuts as deep with the rivers on as off.
- Finding the domes, the pools that are labeled "Oil trap" and the places where the salt has run out. A pool has one label, however many beds it fills, and while it's drained.
- That no trap is missed, that each reaches all the way down to its spill point, where that point is, and when two traps are one. spilling.tests compares them with plain flood fills, in drawn rock and in real landscapes.
- That a trap holds what it says. spilling.tests fills and overfills traps, and lets the oil run.
- Which traps have labels, what those and the note say, and which trap is pointed at.
- That the world goes the same with Traps on or off. The code that finds and draws traps can only read the world, and a test runs two pages side by side for 70 million years.
- That Change takes the bed that the note names and the rock that you last chose, that it acts once for each press, and what the advice says.
- When the mark comes and goes, where it's drawn, and that Well drills at its middle.
- That what's laid on a changed bed begins another, and that springs and wells are idle in clay.
- How much room a label takes up, which the page measures, and that an empty trap's hangs under its crest.
- That the tools can be read and the advice is clear of the figures, in windows from 280 to 1,280 pixels wide.
- That the panels keep clear of the section and its labels, in 66 windows from 568 by 320 up. The room for them is fixed, so much larger fonts than the page asks for could overrun it.
- That the keys do what the mouse does, that a held shortcut acts once, and that a second finger is ignored.
- That the readings become the right colors and arrows. The arrows are compared with the salt's real flow.
- That all clay can be seen and pointed at. The picture is read in windows from 280 to 1,280 pixels wide, and the note is tried in drawn windows, and on drawn slopes and cliffs. Those also check that it's only named within 8 pixels of its bed, and the picture is read beside one deep hole.
- All that's shown: the picture, the figures and the labels. Tests in a tab with a GPU look for the rocks, the salt, the sea, the trees, the falling grains, the oil, the wells, the arrows, and the traps' tints, lines and marks. The drops and flecks are only for show, and hold no oil or rock.

session.tests plays drawn sessions from every landscape, at any pace and with the rivers on and off. After each press, tick and step, it checks the oil in each reservoir, that none has sunk through water, the salt's pressures and the amount of rock, without using the claims' words. It checks every layer after each change of a bed, and tries changing it back.

A well is a pipe, and takes oil straight out of its layer whatever lies above. Sediment isn't conserved, since rivers and the student bring it and take it away. Columns only move up and down, so a dome never overhangs. Where the only way up out of a pool is through the end of a bed a few centimeters thick, the oil takes minutes to get through.

## The code
It's all in site/src. Start with world.stet, which steps everything, and section.stet, which joins the salt to the strata. pool.stet finds the pools that strata.stet levels, and traps.stet finds the traps that picture/trap_map.stet draws. picture/scene.stet draws it from back to front, seam.stet gives thin clay its shape, view.stet fits the section between the panels, and app.stet is the page. pocket.stet, enclosure.stet and load.stet never run, and only define the words that the claims use.

The page uses Stet's look, icons, menus, dialog, tooltips and shortcuts. The figures are a few names and values, and not a table, and the view always shows the whole section, so there's nothing to sort, pan or zoom.
