# Salt Under the Hills

A cross-section through 12.8 km of the earth, drawn by WebGPU. A sea lays colored beds on a buried bed of salt. The basins sink and collect more, and the salt that they drive aside rises in domes, which bend the beds and lift wooded hills out of the water. Left alone, the section fills in about two minutes.

    stet run     # serves it at http://127.0.0.1:8080, for a browser that has WebGPU
    stet prove   # proves the rules
    stet test    # runs the tests, some of them in Chromium

## Questions for the owner
The spec doesn't settle these.
1. **Should her world be kept?** A reload loses it, and so does choosing a new landscape, which doesn't ask first. The page could ask, and could save the world in the browser.
2. **Should a pool fill downward into an older porous bed?** Oil never does, so a big pool in red sand hangs down a dome's sides while the limestone in the crest stays dry, though it's higher. Real oil would find one level in both.
3. **Should the sea have weight?** It has none, so salt rises under a flooded hole as it would under a dry one. Water is nearly half as heavy as salt.
4. **Should a column's pressure be its own?** Its load is shared with twelve columns on each side, which keeps domes from being spikes. Judged by the rock directly over it, salt goes the wrong way at about a quarter of the opening landscape's columns.
5. **Should clay that's too thin to see be a seal?** A millimeter is, so a pool can seem to have no lid. Thin clay could leak, or be drawn thicker than it is.

## What you can do
- **Pour** sand, red sand, limestone, heavy ironstone or sealing clay, and watch the salt creep out from under it. What you pour keeps its rock and its color until it has landed, whatever you choose or pour in the meantime. Where two rocks fall on one spot together, either may end up underneath. Rock that later slides onto a younger bed may mix into that bed. What lands on ground that's 2,600 m high blows away.
- **Dig,** which lets the salt rise, and can break a trap open. The rivers wait while you dig, and fill the hole once you let go. Their switch stays as you set it.
- **Release oil** into a layer. It seeps upward, and pools under arched clay or against the salt. If nothing stops it, it spurts out of the ground.
- **Drill a well** into a pool, and pump it dry.
- Pause or hurry time, stop the rivers, color the salt by its pressure, or begin again from one of four landscapes, down to bare salt. Point at any rock to see what it is, and press `?` for the keys.
- Work without a mouse: Tab to the section, move the ring with the arrow keys, and hold Space or Enter.

Domes, oil traps and places where the salt has run out are labeled. Where two labels would overlap, one is shown: a trap before a dome, a dome before "Salt has run out", and of two alike, the one on the left.

## The rules
The salt, the sediment and the oil are kept in whole millimeters, in 320 columns.

### Proved
Of the salt (salt.stet), which moves in short creeps:
- The amount of salt never changes.
- In a creep, salt only crosses from one column to the next from greater pressure toward less, and no more crosses than would level the two. It always does cross once the difference is worth 4 cm of salt, unless the column that it would leave has run out.
- The bedrock never moves, and a column whose salt has run out sinks no further.

Of the salt in the whole world (world.stet, load.stet and gauges.stet):
- A step of time moves the salt by five creeps and in no other way, with the rivers on or off. Pouring, digging and slumping move none.
- The loads in those creeps are the weight of the rock, once the rivers have done that step's work. Rock is stiff, so a column's weight is shared with the twelve columns on each side. The weight of the sea and of the oil is left out.
- The numbers behind Pressure and the arrows are the pressures that a creep would go by, under the rock that's on show. So salt that's about to creep goes from a higher reading to a lower one, and where it passes through a column, it goes the way of the arrow's reading.

Of the oil (column.stet and strata.stet):
- There's never oil in clay, or more in a layer than fits. The salt has no place to hold any.
- As oil rises in a column, none gets past clay, however thin that is, and none drops into an older bed.
- Only clay holds it down. Each time that a column's oil rises, at least a quarter of each layer's goes up, however thin the beds in its way are, unless all the rock between it and clay is full.
- As it moves sideways, it keeps to its own bed, and only goes where that bed is porous and unbroken all the way.
- So seeping never changes the amount of oil under an unbroken bed of clay. Nor does it add to the oil on either side of a wall, where the salt is bare or has only clay over it.
- All the oil that's been released is in the rock, has leaked or has been pumped out.

Of the oil in the whole world (world.stet, oilfield.stet and pocket.stet), with its rivers, slumps, springs and wells. A *pocket* is any set of layers, of any shape. The only *ways* for oil are along a porous bed into the next column, and up into the porous layer or the air that lies directly on it.
- If a step leaves a pocket with no way in, the pocket has gained no oil, unless it has a spring in it. So oil never jumps a gap in its bed, and a drowned spring never sends any across salt or clay.
- If a step leaves a pocket with no way out, the pocket has lost no oil, unless it has a well in it or the ground was worn down to its oil in that step. So a closed trap holds, however short its lid is.
- In one step, a pocket only gets oil that could run along its bed and then rise into it, whether that was there already or came from a spring. So none goes through a lid that's open at the ends, though it may go round.
- Pouring, digging and slumping never add to a layer's oil, and only spill it if more rock is worn off its column than lay over it.
- A drop that's drawn only changes its bed by a way that oil could take.

Of digging (world.stet):
- A scoop takes no salt. It takes the same bowl out of the rock however many beds that cuts through, or all the rock where there's less.

Of the labels (labels.stet), given the room that each takes up:
- No two that are shown overlap. One is only left out if it would overlap one that's shown and comes before it.

### Where the proofs stop
- The rule of greater pressure toward less is about each creep. A pressure can turn round between two of a step's five, and rock can land between a picture and the next creep.
- Apart from its rising in a column, they say where oil may go, and not how much of it goes. A pocket with a spring in it is let off the rule about gaining, and one with a well the rule about losing.
- They're about calls that return. Indexes, sizes and overflow that aren't proved safe are checked as the page runs, and a failed check is a panic. None of the rules above rests on a check of its own at run time.
- They end at the numbers. Nothing is proved of what the page draws, or of how it turns the pointer and the keys into presses.

### Only tested
- That each step lets the oil rise, and that it runs along its bed, climbs toward traps and makes a level pool in each bed. Which layer a press puts a spring or a well in, how much those give and take, and that a drowned spring finds the nearer edge of its pool.
- That basins collect sediment and sink to the bedrock, that domes grow, and that heaps slump and lose no rock.
- That what's poured lands as the rock that was poured, and near the pointer, however deep the sea is.
- When the rivers wait, and how much they bring.
- The size of the bowl, and that a dig cuts as deep with the rivers on as off.
- Finding the domes, the traps and the places where the salt has run out. A pool is one trap, however many beds it fills.
- How much room a label takes up, which the page measures.
- That the keys do what the mouse does, that a held shortcut acts once, and that a second finger is ignored.
- That the readings become the right colors and arrows. The arrows are compared with the salt's real flow.
- All that's shown: the picture, the figures and the labels. Tests in a tab with a GPU look for the rocks, the salt, the sea, the trees, the falling grains, the oil, the wells and the arrows. The drops and flecks are only for show, and hold no oil or rock.

session.tests plays drawn sessions from every landscape, at any pace and with the rivers on and off. After each press, tick and step, it checks the oil in each reservoir, the salt's pressures and the amount of rock, without using the claims' words.

A well is a pipe, and takes oil straight out of its layer whatever lies above. Sediment isn't conserved, since rivers and the student bring it and take it away. Columns only move up and down, so a dome never overhangs.

## The code
It's all in site/src. Start with world.stet, which steps everything, and section.stet, which joins the salt to the strata. picture/scene.stet draws it from back to front, and app.stet is the page. pocket.stet and load.stet never run, and only define the words that the claims use.

The page uses Stet's look, icons, menus, dialog, tooltips and shortcuts. The figures are a few names and values, and not a table, and the view always shows the whole section, so there's nothing to sort, pan or zoom.
