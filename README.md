# The Glowworm Ceiling

A quiet cave to keep, drawn on a 2D canvas. Hungry glowworms shine brighter, and lower sticky threads for the midges that rise from the stream. Long threads catch more, but tangle in the draft. Stalactites slowly join into columns and change where the shelter is. Over the generations the ceiling becomes a star map, on which you can draw figures of your own. A meal dims a larva, but the colony grows to meet its food, so in the long run more midges give you more lights, at much the same glow.

    stet run --watch    # serves the page, and needs Node 22.15 or later
    stet test           # the page tests need Chromium
    stet prove

It's written in Stet, whose pages are experimental. It has been tried only in Chromium with no GPU, which paints it at about 10 frames a second when the colony is large.

## Keeping the cave

- **Click the ceiling** to settle a larva from your jar. Point at any light, perch or stalactite to read about it.
- **Rock hides what's behind it.** Any part that you can see of a stalactite, a stalagmite or a column gives its caption, and rings its root. A click or a tap there settles nothing and picks up no stone, even if it slips off the rock. Where two overlap, the nearer answers. A light, a gap's ring or a stone that shows there answers for itself. You can reach a hidden perch by the arrows, or on the star map. Pointing just beside the rock still offers the nearest perch, which may be a hidden one.
- **Drag the stones.** Midges hatch in the pool to a stone's left, and pools that run together raise more. A cairn shelters the ceiling to its right. **Currents** shows both, in the cave or on the star map.
- **Let the nights pass,** at 24 seconds each, or 4 or 16 times as fast. A larva that eats nine midges pupates, and leaves an heir. One that stays hungry crawls away, and in the end fades. There are 84 family names, so two families may share one.
- **Star map** charts and names the constellations, and saves them as a picture of 2400 by 1200 pixels, in any window. That shows each light at its true glow, with no flicker. A crowded automatic figure may go unlabeled.
- **Journal** has the record of the nights, eleven sightings to make, and a way to begin again. It keeps the last 200 nights, and its table shows ten.

On a phone, swipe to look along the cave or the star map. In either, a finger's first tap on a bare perch shows its caption, and a second tap there settles a larva. A mouse or a pen takes one click. If it strays more than 8 pixels from where it was pressed, even if it comes back, it settles, picks and puts down nothing. A smaller slip is a click where you let go. With no touch screen, a narrow window's hint says to scroll.

Press `?` for the guide and the keys. An arrow with Alt, Ctrl or Command is left to the browser. The cave opens paused if your device asks for less motion.

The cave is saved in this one browser, and waits while you're away. Clearing the browser's data loses it, and killing the browser can lose the last minute.

What you do is saved at once, and the passing of time every five seconds and as you leave. When one tab saves, the others pause and follow it. If a save fails, you're told and it's tried again. But if another tab saves first, this one pauses, tells you that its unsaved changes are lost, and goes on from that tab's cave. A browser has no lock on its storage, so if two tabs save within a few milliseconds, one's change can be lost.

## Your own figures

- **Drawing.** On the star map, press **Draw a figure**, and pick perches in turn, lit or bare, by a click, a tap, or the arrows and Enter. Picking settles nothing, and swiping or dragging picks nothing. Each star is joined to the one picked before. Pick one again to close a loop, or to branch from it. Going back along a line adds no second line, and picking the star that you've just picked does nothing. **Take back** or Backspace undoes the last pick. Cancel, Escape, leaving the star map or beginning again drops the drawing.
- **Moving.** In **My figures**, press a figure's **Move**, and choose a new perch for its first star. The others shift by the same lanes and rows, and a dashed outline shows where they'd go. A click puts it down where you point. The first arrow steps from its first star, and each later one from where the arrows left off, whatever the pointer has done. The outline follows whichever you used last, and goes back to the arrows' perch when you point at none. Enter puts it down where the outline is. A finger's first tap shows the outline, and a second there puts it down. Choosing settles nothing, and a mouse's double click counts as one. A move that would put a star off the ceiling, on rock or in another figure is refused with the reason, and you choose again. It may overlap its own old place. Cancel, Escape, leaving the star map, beginning again or another tab's save drops the move.
- **After a move,** a figure has the same name, Tend switch, place in the list and best run. Its run becomes 0, unless you put it down just where it was, which changes nothing. Its glowworms stay behind. Until you put it down, it's counted and tended in its old place. A move is saved at once.
- **Limits.** A figure has 3 to 12 stars, and you can keep eight. No star is on rock or in two figures. A name has 1 to 24 characters once trimmed, and differs from your others, ignoring case. A letter with its accents, or an emoji, is one character however it's typed. Each refusal says why, and keeps your drawing.
- **Seeing.** A star is a perch, lit by whatever larva or pupa is on it. Otherwise it's a gap, with a small hollow ring in both views. Your figures are rose, and are always named. In a crowd, a name may lie over some lights, or stand apart with a dotted line to its figure. Automatic figures use neither your stars nor your names. Their names keep off your lines and stars, on the screen and in the saved picture, even if one then goes unlabeled. In a wide font, one may be narrowed to fit. A star's caption names its figure. On the star map, **Currents** shows shelter as a green wash, and midges as amber specks. The saved picture leaves out Currents, any unfinished drawing and a move's outline.
- **Runs.** At each dawn, once glowworms have faded, crawled and hatched, a figure with no gap adds one to its run, and any other's run becomes 0. **My figures**, on the star map, lists each one's lit stars, run and best run, and lets you move, rename or erase it. A dawn that leaves a figure of five stars or more with a run of 30 or more is the sighting "A fixed constellation".
- **Tending.** Each figure has a **Tend** switch, off at first. At dawn, after runs are counted, the gaps of tended figures are settled from the jar until it's empty: oldest figure first, and stars in the order first picked. The stray larva for an empty jar comes after that. This is the only way that time takes from the jar. Glowworms know nothing of figures, so only your stones can make them stay.
- **Saving.** Figures, runs and switches are saved with the cave, and go when you begin again. They outlive a lost journal. If saved figures can't be read or break a rule, you lose all the figures and nothing else, and you're told. A save from before there were figures opens with none. An unfinished drawing isn't saved. It outlasts another tab's save, and is checked against that tab's cave when you finish.

## Known limits

- A click goes through a message, to whatever is behind it. One that's made while the view turns goes by the view that's coming. Either can spend a larva.
- Another tab's save can drop a move or a rename with no message.
- A name can be made of invisible characters, or lie nearer to a neighbor than to its own figure.
- A long caption is cut off in some windows.

## The rules

Time passes in *ticks*, 240 to a night, and a night's last tick is its dawn. What's proved of every tick holds at dawn too. "Every cave" includes a new one, whatever its seed.

The proofs are about the simulation. That the page passes on what you do, and shows and saves the result, is only tested.

### Glowworms and rock

A night is *hungry* if it ends with the larva's hunger at 70 or more, out of 100, even if it ate. The proofs treat each stone, stalactite and stalagmite as a box around it.

| Rule | Proved | Only tested |
|-|-|-|
| Each midge feeds at most one glowworm | A midge touches at most one larva's threads. Each tick, a larva gains one meal for each midge in its untangled threads, and nothing else eases its hunger. A caught midge counts as one catch and leaves the air, and no midge is doubled | Which perch a midge is under, and that an uncaught one stays until it's old or leaves the cave. Also that the right one goes when two are flying to the same light and height, since the proof can't tell those apart |
| A larva shortens its threads after a tangle | A larva that tangles ends that tick with shorter threads, and spins none while it's tangled. The longest that it dares to spin drops below the length that tangled, and comes back only at dawn, by at most 3 cm | When threads tangle, that they're halved, and that it does dare longer ones again |
| It moves only after several hungry nights | A larva moves only at dawn, after at least three hungry nights in a row on its perch. A move or a fed night starts the count again. Time adds or removes a glowworm only at dawn. Nobody moves when you settle a larva, move a stone or open a save | That such a larva does move, where it goes, and how fast hunger grows |
| Threads never pass through rock | In every cave, the air that threads hang and swing in holds their whole length, and has no rock in it, however hard they're blown | That the threads are drawn inside that air, and the rock inside its boxes. On the screen, a thread can still pass in front of rock in another row, or behind it. Midges do fly through rock |
| No two larvae share a perch | This is true of every cave | |
| No larva perches on rock | In every cave, none is on the three perches that a stalactite's root covers | |
| No stone is in other rock | In every cave, no stone overlaps another, or the room that a column takes or will take. Nor do two columns. Moving a stone is refused just when it would overlap | That boxes which only touch don't count as overlapping |
| The jar holds at most twelve | In every cave, the jar is within its limit | That the limit is twelve |
| Hungry glowworms shine brighter | Of two larvae, the hungrier has the greater glow, and a meal never adds to it | That the picture shows this. On the screen, flicker of up to 16% can change the order, even when paused, and so can distance in the cave. A saved map has neither, and a lone larva with hunger 100 outshines one with 85 on any two perches. But nearby halos add to a light there, and one of your figures' names may lie over it |

It's also proved that:

- Settling a larva is refused just when the perch is taken or is rock, or the jar is empty. Otherwise it puts the jar's first larva on that perch. Either way, nothing else changes.
- Moving a stone changes no glowworm, except to shorten threads that it meets.
- No tick moves a stone. Each dawn grows every stalactite and its stalagmite by their night's drip until they join, and no other tick changes the rock.
- A cave's currents are always those worked out from its rock as it now is.

### Your figures

The cave keeps your figures in an *atlas*. How a figure is changed, and when a change is refused, is proved of the atlas. It's only tested that the page and the cave hand it the change that you chose, and that a refusal gives the right reason.

| Rule | Proved | Only tested |
|-|-|-|
| No star is on rock or in two figures | This is true of every cave. Every cave also has at most eight figures, each of 3 to 12 stars, with names that differ in more than case. A figure or a name is refused just when it breaks a limit, and then nothing changes | That a refusal keeps your drawing, and that the right lines are drawn |
| Only you change a figure's stars, lines or name | No tick changes a figure's stars, lines, name or Tend switch, or adds or removes a figure. Nor does settling a larva or moving a stone. Drawing, renaming, erasing or switching a figure makes that change and no other | That your figures come back after a reload |
| A moved figure has the same shape, lines and order of stars | Its first star goes to the chosen perch, and every star and line shifts by the same lanes and rows, in the same order. Its run becomes 0, and it keeps its name, switch, best run and place in the list. No other figure changes, nor any glowworm, the jar or anything else in the cave | That choosing settles nothing, and the outline |
| A move that's refused or dropped changes nothing | A move is refused just when a star would be off the ceiling, on rock or in another figure. The whole cave is then unchanged, as it is if the figure is put down where it was | That a dropped move changes nothing |
| A run counts the dawns that find a figure whole | Each dawn adds one to a figure's run if every star was lit before tending, and otherwise makes it 0. The best run rises to meet it. No other tick changes either | The sighting "A fixed constellation" |
| Tending does just what you could by hand | Time takes from the jar only at dawn, and only to put the first larvae, in order, on stars of tended figures. Whenever tending runs, it fills gaps until there are none or the jar is empty, and changes nothing else | That tending does run at every dawn, the order of the gaps, and that the stray larva comes afterward |
| With no figure tended, the cave lives as it did before there were figures | With none tended, tending changes nothing, and no tick takes from the jar | That nothing else in a tick depends on figures |

### Saves, and the rest

A save has three parts: the cave, the journal and the figures. It's proved that the cave opens just when its own part can be read and passes the limit on counts, below, whatever the other two hold. Its figures open with it just when they can be read, pass that limit and are off its rock. Otherwise you get none, and they're marked as lost. It's only tested that each part can be read apart from the others, what counts as unreadable or left out, that the limit is the one below and covers every count, and that a save at the limit runs with no error.

**A saved cave is checked each time that it's read.** If it has two larvae with one perch or id, a larva on rock, rock inside other rock or too many in the jar, or if the save has no cave at all, the keeper is told that it couldn't be read, and gets a new cave. It isn't repaired. If only its journal can't be read, the cave opens with a fresh journal, the keeper is told, and the sightings can be made again. "A column" comes at the next dawn that leaves any column standing. Tests open such saves in the page. Saved threads that reach into rock are just shortened, and midges outside the cave are dropped.

**A misspelled name is damage to the part that it names or lies in,** and so is a repeated one. You lose that part as above, and you're told. But a journal or figures that are cleanly missing pass for an older save, with no message. So can a field that's cleanly missing, such as "worms". A strange name beside all three parts is passed over. This is only tested, on every name that a save can have.

**The old text is kept** in the browser's local storage, from the next save on. It's under "glowworm-ceiling.unread" if the cave was lost, and under "glowworm-ceiling.replaced" if just the journal or the figures were. Each holds only the latest, if there's room, and the page offers no way back to it.

**Every count in a save has to be from 0 to 1,000,000,000,000.** That goes for ticks, ids, families, generations, meals, nights, midges' ages, runs and every number in the journal. Any other makes the cave unreadable, or just the journal or the figures if that's where it is. The ticks would take almost 200 years at 16× to get there. A count that's been set by hand near the limit can run past it with no error, but the save is then unreadable in the same way.

The shape of the currents, the midges' flight, when larvae pupate and where eggs go, the automatic constellations, how your figures and their names are drawn, that automatic names keep off them, the journal, the rest of saving and the controls are only tested, including which rock is under the pointer and what counts as a drag. So is that a saved map doesn't depend on the clock, the window or the pointer. Its lettering is in the device's own fonts. That the browser gets an arrow that's left to it was checked by hand, and so were a pen's drag and one that's over within a frame. Touch has been tried only in Chromium's emulation of a phone. Nobody has listened to the sound.

## The code

- site/src/rules/ is the simulation, with no vars or views. Start at cave.stet. Your figures are in atlas.stet.
- site/src/picture/ paints a cave on a canvas. Start at scene.stet. sightlines.stet says which rock can be seen at a point.
- The rest of site/src/ is the page. game.stet, hand.stet, drawing.stet, moving.stet and outlook.stet have most of its state.

The page uses Stet's look, icons, tabs, dialogs, toasts, tooltips, shortcuts and data table. It leaves out extra/zoomable, whose drags, double clicks and arrow keys are the ones that move stones and settle larvae here. On a phone, the cave and the star map scroll sideways instead, and follow the arrow keys.
