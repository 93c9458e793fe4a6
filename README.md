# The Glowworm Ceiling

A quiet cave to keep, drawn on a 2D canvas. Hungry glowworms shine brighter, and lower sticky threads for the midges that rise from the stream. Long threads catch more, but tangle in the draft. Stalactites slowly join into columns and change where the shelter is. Over the generations the ceiling becomes a star map, and the better you feed it, the dimmer it gets.

    stet run --watch    # serves the page, and needs Node 22.15 or later
    stet test           # the page tests need Chromium
    stet prove

It's written in Stet, whose pages are experimental. It has been tried only in Chromium with no GPU, which paints it at about 10 frames a second when the colony is large.

## Keeping the cave

- **Click the ceiling** to settle a larva from your jar. Point at any light, perch or stalactite to read about it.
- **Drag the stones.** Midges hatch in the pool to a stone's left, and pools that run together raise more. A cairn shelters the ceiling to its right. **Currents** shows both.
- **Let the nights pass,** at 24 seconds each, or 4 or 16 times as fast. A larva that eats nine midges pupates, and leaves an heir. One that stays hungry crawls away, and in the end fades.
- **Star map** charts and names your constellations, and saves them as a picture.
- **Journal** has the record of the nights, ten sightings to make, and a way to begin again.

Press `?` for the guide and the keys. The cave is saved in your browser, and waits while you're away. It opens paused if your device asks for less motion.

## The rules

| Rule | Proved | Only tested |
|-|-|-|
| Each midge feeds at most one glowworm | Each feeding adds just one meal for each midge that's caught, and those midges leave the air. Only a glowworm that catches a midge is changed by it | Which midges count as touching a thread, and that meals match catches over whole nights |
| A larva shortens its threads after a tangle | A tangle leaves its threads shorter, and the most that it dares to spin is then less than it had. It spins none while it's tangled | When threads tangle, and how its daring comes back |
| It moves only after several hungry nights | Nobody moves between dawns, or when a stone is moved. A larva can crawl only after three hungry nights in a row on its perch, and the count then starts again | That nothing else at dawn moves a larva, and where it chooses to go |
| Threads never pass through rock | In every cave, the air that threads hang and swing in holds no point of any stone's, stalactite's or stalagmite's block, however hard they're blown | That the strands are drawn inside that air, and the rock inside those blocks. Seen in perspective, a thread can still pass in front of rock or behind it |
| No two larvae share a perch | This is true of every colony | That a saved cave which breaks it is refused |
| Hungry glowworms shine brighter | Of two larvae, the hungrier has the greater glow, and a meal never adds to it | That the canvas shows this |

It's also proved that settling a larva is refused just when the perch is taken or is rock, or the jar is empty, and that it neither makes nor loses a larva. Which perches count as rock is only tested.

The currents, the midges' flight, breeding, the constellations, the journal, saving and the controls are only tested. Nobody has listened to the sound.

## The code

- site/src/rules/ is the simulation, with no vars or views. Start at cave.stet.
- site/src/picture/ paints a cave on a canvas. Start at scene.stet.
- The rest of site/src/ is the page. game.stet, hand.stet and outlook.stet have most of its state.

The page uses Stet's look, icons, tabs, dialogs, toasts, tooltips, shortcuts and data table. It leaves out extra/zoomable, whose drags, double clicks and arrow keys are the ones that move stones and settle larvae here. On a phone, the cave scrolls sideways instead.
