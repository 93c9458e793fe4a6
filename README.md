# The Glowworm Ceiling

A quiet cave to keep, drawn on a 2D canvas. Hungry glowworms shine brighter, and lower sticky threads for the midges that rise from the stream. Long threads catch more, but tangle in the draft. Stalactites slowly join into columns and change where the shelter is. Over the generations the ceiling becomes a star map, on which you can draw figures of your own. A meal dims a larva, but the colony grows to meet its food, so in the long run more midges give you more lights, at much the same glow.

    stet run --watch    # serves the page, and needs Node 22.15 or later
    stet test           # the page tests need Chromium
    stet prove

It's written in Stet, whose pages are experimental. It has been tried only in Chromium with no GPU, which paints it at about 10 frames a second when the colony is large.

## Keeping the cave

- **Click the ceiling** to settle a larva from your jar. Point at any light, perch or stalactite to read about it.
- **Drag the stones.** Midges hatch in the pool to a stone's left, and pools that run together raise more. A cairn shelters the ceiling to its right. **Currents** shows both, in the cave or on the star map.
- **Let the nights pass,** at 24 seconds each, or 4 or 16 times as fast. A larva that eats nine midges pupates, and leaves an heir. One that stays hungry crawls away, and in the end fades. There are 84 family names, so two families may share one.
- **Star map** charts and names the constellations, and saves them as a picture of 2400 by 1200 pixels, in any window. That shows each light at its true glow, with no flicker. A crowded automatic figure may go unlabeled.
- **Journal** has the record of the nights, eleven sightings to make, and a way to begin again. It keeps the last 200 nights, and its table shows ten.

On a phone, swipe to look along the cave or the star map. In either, a finger's first tap on a bare perch shows its caption, and a second tap there settles a larva. A mouse or a pen takes one click.

Press `?` for the guide and the keys. An arrow with Alt, Ctrl or Command is left to the browser. The cave opens paused if your device asks for less motion.

The cave is saved in this one browser, and waits while you're away. Clearing the browser's data loses it, and killing the browser can lose the last minute.

What you do is saved at once, and the passing of time every five seconds and as you leave. When one tab saves, the others pause and follow it. If a save fails, you're told and it's tried again. But if another tab saves first, this one pauses, tells you that its unsaved changes are lost, and goes on from that tab's cave. A browser has no lock on its storage, so if two tabs save within a few milliseconds, one's change can be lost.

## Your own figures

- **Drawing.** On the star map, press **Draw a figure**, and pick perches in turn, lit or bare, by a click, a tap, or the arrows and Enter. Picking settles nothing, and swiping picks nothing. Each star is joined to the one picked before. Pick one again to close a loop, or to branch from it. Going back along a line adds no second line, and picking the star that you've just picked does nothing. **Take back** or Backspace undoes the last pick. Cancel, Escape, leaving the star map or beginning again drops the drawing.
- **Moving.** In **My figures**, press a figure's **Move**, and choose a new perch for its first star. The others shift by the same lanes and rows, and a dashed outline shows where they'd go. A click puts it down. The arrows start from its first star, or from the perch that you're pointing at, and Enter puts it down. A finger's first tap shows the outline, and a second there puts it down. Choosing settles nothing, and a mouse's double click counts as one. A move that would put a star off the ceiling, on rock or in another figure is refused with the reason, and you choose again. It may overlap its own old place. Cancel, Escape, leaving the star map, beginning again or another tab's save drops the move.
- **After a move,** a figure has the same name, Tend switch, place in the list and best run. Its run becomes 0, unless you put it down just where it was, which changes nothing. Its glowworms stay behind. Until you put it down, it's counted and tended in its old place. A move is saved at once.
- **Limits.** A figure has 3 to 12 stars, and you can keep eight. No star is on rock or in two figures. A name has 1 to 24 characters once trimmed, and differs from your others, ignoring case. A letter with its accents, or an emoji, is one character however it's typed. Each refusal says why, and keeps your drawing.
- **Seeing.** A star is a perch, lit by whatever larva or pupa is on it. Otherwise it's a gap, with a small hollow ring in both views. Your figures are rose, and are always named. In a crowd, a name may lie over some lights, or stand apart with a dotted line to its figure. Automatic figures use neither your stars nor your names. Their names keep off your lines and stars, on the screen and in the saved picture, even if one then goes unlabeled. In a wide font, one may be narrowed to fit. A star's caption names its figure. On the star map, **Currents** shows shelter as a green wash, and midges as amber specks. The saved picture leaves out Currents, any unfinished drawing and a move's outline.
- **Runs.** At each dawn, once glowworms have faded, crawled and hatched, a figure with no gap adds one to its run, and any other's run becomes 0. **My figures**, on the star map, lists each one's lit stars, run and best run, and lets you move, rename or erase it. A dawn that leaves a figure of five stars or more with a run of 30 or more is the sighting "A fixed constellation".
- **Tending.** Each figure has a **Tend** switch, off at first. At dawn, after runs are counted, the gaps of tended figures are settled from the jar until it's empty: oldest figure first, and stars in the order first picked. The stray larva for an empty jar comes after that. This is the only way that time takes from the jar. Glowworms know nothing of figures, so only your stones can make them stay.
- **Saving.** Figures, runs and switches are saved with the cave, and go when you begin again. They outlive a lost journal. If saved figures can't be read or break a rule, you lose all the figures and nothing else, and you're told. A save from before there were figures opens with none. An unfinished drawing isn't saved. It outlasts another tab's save, and is checked against that tab's cave when you finish.

## The rules

A *tick* is `Cave.advance`, the one step by which the page lets time pass. What's proved of every tick includes the tick of dawn.

| Rule | Proved | Only tested |
|-|-|-|
| Each midge feeds at most one glowworm | A midge touches at most one larva's threads. In every tick, each larva that stays gains just one meal for each midge that touches its threads, and nothing else eases its hunger. Each such midge is one catch and leaves the air, and no other is doubled. A midge has no id, so the proof knows it by its lure and the height that it flies to | Which perch a midge's position is under, that the right one goes when two are alike in both, and that an uncaught midge stays until it's old or leaves the cave |
| A larva shortens its threads after a tangle | A larva that tangles ends that tick with shorter threads, and spins none while it's tangled. The most that it dares to spin drops below what it had, and rises only at dawn, by at most 3 cm | When threads tangle, that they're halved, and that its daring does come back |
| It moves only after several hungry nights | In every tick, a larva moves only at a dawn that ends at least its third hungry night in a row on that perch. Only a dawn changes that count, and a move or a fed night starts it again. A tick adds or removes a glowworm only at dawn, as one hatches, fades, flies or is settled by tending. Nobody moves when a larva is settled, a stone is moved or a cave is restored | That a restless larva does move, where it chooses to go, and how fast hunger grows |
| Threads never pass through rock | In every cave, the air that threads hang and swing in holds their whole length, and no point of any stone's, stalactite's or stalagmite's block, however hard they're blown | That the strands are drawn inside that air, and the rock inside those blocks. Seen in perspective, a thread can still pass in front of rock in another row, or behind it. Midges do fly through rock |
| No two larvae share a perch | This is true of every colony, and no two share an id either | |
| No larva perches on rock | In every cave, none is on the three perches that a stalactite's root covers | |
| No stone is in other rock | In every cave, no stone's block overlaps another's, or the room that a column takes or will take. Nor do two columns. A stone's move is refused just when it would overlap | That blocks which only touch don't count as overlapping |
| No star is on rock or in two figures | This is true of every cave. So is that it has at most eight figures, each of 3 to 12 stars, with names that differ in more than case. The atlas, which holds them, refuses a figure or a name just when it breaks a limit, and is then unchanged | Which reason is given, that the page keeps the drawing, and which lines the picks make |
| Only you change a figure's stars, lines or name | A figure's stars and lines follow from its picks. No tick changes its picks, name or switch, or adds or removes a figure. Nor does settling a larva, moving a stone or restoring a cave. Drawing, moving, renaming, erasing or switching a figure changes nothing outside the atlas, and the atlas makes just the change that it's asked for | That it's asked for the change that you chose |
| A moved figure has the same shape, lines and order of stars | Its first star goes to the chosen perch, and every star and line shifts by the same lanes and rows, in the same order. Its run becomes 0, and it keeps its name, switch, best run and place in the list. No other figure changes, nor any glowworm, the jar or anything else in the cave | That the page asks for the figure and the perch that you chose, that choosing settles nothing, the outline, and that the move is saved |
| A move that's refused or dropped changes nothing | A move is refused just when a star would be off the ceiling, on rock or in another figure. The whole cave is then unchanged, as it is if the figure is put down where it was | Which reason is given, and that a dropped move changes nothing |
| A run counts the dawns that find a figure whole | Each dawn adds one to a figure's run if every star was lit before tending, and otherwise makes it 0. The best run rises to meet it. No other tick changes either | The sighting, and what the list shows |
| Tending does just what you could by hand | The step that tends puts the jar's first larvae, one each and in order, on gaps of tended figures, until there's no such gap or the jar is empty. It changes no other glowworm, and nothing else. Over a whole tick, each larva that was in the jar is either on such a star or still in the queue, in order | The order of the gaps, and that the stray comes afterward. Three caves are also compared, for 25 nights, with ones that are tended by hand |
| With no figure tended, the cave lives as it did before there were figures | With none tended, the step that tends changes nothing, and no tick takes from the jar | That nothing else in a tick depends on figures. Two caves are compared for 20 nights with twins that have none, and with checksums from the earlier program |
| The jar holds at most twelve | This is true of every cave | |
| Hungry glowworms shine brighter | Of two larvae, the hungrier has the greater glow, and a meal never adds to it | That the canvas shows this, in the cave and on the star map, for four larvae in one row, from full to starving. On the screen, paused or not, flicker of up to 16% can change the order, and so can distance in the cave. On a saved map, that a lone larva with hunger 100 outshines one with 85 on any two perches, and that the picture doesn't depend on the clock, the window or the pointer. Each light there is added to the sky and to its neighbors' halos, one of your figures' names may lie over it, and the lettering is in the device's own fonts |

"Every cave" includes a new one, whatever its seed. It's also proved that:

- Settling a larva is refused just when the perch is taken or is rock, or the jar is empty. Otherwise it puts the jar's first larva on that perch. Either way, nothing else changes.
- Moving a stone changes no glowworm, except to shorten threads that it meets.
- No tick moves a stone, and only tending takes a larva from the jar. Each dawn grows every stalactite and its stalagmite by their night's drip until they join, and no other tick changes the rock.
- A cave's currents are always those worked out from its rock as it now is.
- Reading a save gives its cave just when that cave can be read by itself and its counts are within the limit below, whatever the journal and the figures hold. It gives the figures too just when they can be read by themselves, are off that cave's rock and have runs within the limit. Otherwise it gives none, and marks them as lost. That the JSON reader passes over the other parts, that every count is looked at, and that a save at the limit runs with no error are only tested.

**A saved cave is checked each time that it's read.** If it has two larvae with one perch or id, a larva on rock, rock inside other rock or too many in the jar, the keeper is told that it couldn't be read, and gets a new cave. It isn't repaired. The browser keeps the old text under "glowworm-ceiling.unread", but the page offers no way back to it. If only its journal can't be read, the cave opens with a fresh journal, the keeper is told, and the sightings can be made again. Tests open such saves in the page. Saved threads that reach into rock are just shortened, and midges outside the cave are dropped.

**Every count in a save has to be from 0 to 1,000,000,000,000.** That goes for ticks, ids, families, generations, meals, nights, midges' ages, runs and every number in the journal. Any other makes the cave unreadable, or just the journal or the figures if that's where it is. The ticks would take almost 200 years at 16× to get there. A count that's been set by hand near the limit can run past it with no error, but the save is then unreadable in the same way.

The shape of the currents, the midges' flight, when larvae pupate and where eggs go, the automatic constellations, how your figures and their names are drawn, that automatic names keep off them, the journal, the rest of saving and the controls are only tested. That the browser gets an arrow that's left to it was checked by hand. Touch has been tried only in Chromium's emulation of a phone. Nobody has listened to the sound.

## The code

- site/src/rules/ is the simulation, with no vars or views. Start at cave.stet. Your figures are in atlas.stet.
- site/src/picture/ paints a cave on a canvas. Start at scene.stet.
- The rest of site/src/ is the page. game.stet, hand.stet, drawing.stet, moving.stet and outlook.stet have most of its state.

The page uses Stet's look, icons, tabs, dialogs, toasts, tooltips, shortcuts and data table. It leaves out extra/zoomable, whose drags, double clicks and arrow keys are the ones that move stones and settle larvae here. On a phone, the cave and the star map scroll sideways instead, and follow the arrow keys.
