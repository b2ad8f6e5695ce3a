# Salt Under the Hills

A cross-section through 12.8 km of the earth, drawn by WebGPU. A sea lays colored beds on a buried bed of salt. The basins sink and collect more, and the salt that they drive aside rises in domes, which bend the beds and lift wooded hills out of the water. Left alone, the section fills in about two minutes.

    stet run     # serves it at http://127.0.0.1:8080, for a browser that has WebGPU
    stet prove   # proves the rules
    stet test    # runs the tests, some of them in Chromium

## What you can do
- **Pour** sand, red sand, limestone, heavy ironstone or sealing clay, and watch the salt creep out from under it. What you pour keeps its rock and its color until it has landed, whatever you choose or pour in the meantime. Where two rocks fall on one spot together, either may end up underneath. Rock that later slides onto a younger bed may mix into that bed.
- **Dig,** which lets the salt rise, and can break a trap open. The rivers wait while you dig, and fill the hole once you let go. Their switch stays as you set it.
- **Release oil** into a layer. It seeps upward, and pools under arched clay or against the salt. If nothing stops it, it spurts out of the ground.
- **Drill a well** into a pool, and pump it dry.
- Pause or hurry time, stop the rivers, color the salt by its pressure, or begin again from one of four landscapes, down to bare salt. Point at any rock to see what it is, and press `?` for the keys.

Domes, oil traps and places where the salt has run out are labeled. Where two labels would overlap, one is shown: a trap before a dome, a dome before "Salt has run out", and of two alike, the one on the left.

## The rules
The salt, the sediment and the oil are kept in whole millimeters, in 320 columns.

### Proved
Of the salt (salt.stet), under any loads:
- The amount of salt never changes.
- Salt only crosses from one column to the next from greater pressure toward less. It always does cross once the difference is worth 4 cm of salt, unless the column that it would leave has run out.
- The bedrock never moves, and a column whose salt has run out sinks no further.

Of the oil (column.stet and strata.stet):
- There's never oil in clay, or more in a layer than fits. The salt has no place to hold any.
- As oil rises in a column, none gets past clay, however thin that is, and none drops into an older bed.
- As it moves sideways, it keeps to its own bed, and only goes where that bed is porous and unbroken all the way.
- So seeping never changes the amount of oil under an unbroken bed of clay. Nor does it add to the oil on either side of a wall, where the salt is bare or has only clay over it.
- All the oil that's been released is in the rock, has leaked or has been pumped out.

Of digging (world.stet):
- A scoop takes no salt. It takes the same bowl out of the rock however many beds that cuts through, or all the rock where there's less.

Of the labels (labels.stet), given the room that each takes up:
- No two that are shown overlap. One is only left out if it would overlap one that's shown and comes before it.

### Only tested
- How the loads are worked out. Rock is stiff, so a column's weight is shared with the twelve columns on each side. The sea's weight is left out.
- That oil moves at all, climbs toward traps and makes level pools, and which layer a press releases it into.
- That basins collect sediment and sink to the bedrock, that domes grow, and that heaps slump.
- That what's poured lands as the rock that was poured.
- The size of the bowl, and that a dig cuts as deep with the rivers on as off.
- How much room a label takes up, which the page measures.
- All that's shown: the picture, the figures and the labels. Tests in a tab with a GPU look for the rocks, the salt, the sea, the trees, the falling grains, the oil, the wells and the arrows. The drops and flecks are only for show, and hold no oil or rock.

A well is a pipe, and takes oil straight out of its layer whatever lies above. Sediment isn't conserved, since rivers and the student bring it and take it away. Columns only move up and down, so a dome never overhangs.

## The code
It's all in site/src. Start with world.stet, which steps everything, and section.stet, which joins the salt to the strata. picture/scene.stet draws it from back to front, and app.stet is the page.

The page uses Stet's look, icons, menus, dialog, tooltips and shortcuts. The figures are a few names and values, and not a table, and the view always shows the whole section, so there's nothing to sort, pan or zoom.
