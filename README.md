# The Glowworm Ceiling

This page is a quiet cave for you to keep. Hungry glowworms shine brighter, and lower sticky threads for the midges that rise from the stream. Long threads catch more, but they tangle in the draft. You settle larvae and move stones, while stalactites slowly join into columns and change where the shelter is.

Over the generations the ceiling becomes a star map, on which you can draw figures of your own. A meal dims a larva, but the colony grows to meet its food. So more midges give you more lights, at much the same glow.

## Running it

It's written in Stet, whose pages are experimental, and draws on a 2D canvas.

    stet run --watch    # serves the page, and needs Node 22.15 or later
    stet test           # needs Chromium
    stet prove

Open the address that the first command prints, and try this first visit.

1. **Settle a larva.** Move the mouse over the ceiling until the caption below says "Settle a larva", and click. A new light appears.
2. **Move a stone.** Drag the left-hand cairn, a tall pile of stones, a little way to the right. Its green patch of shelter goes with it.
3. **Let some nights pass.** Press **16×**, watch the night's number rise, and then press the pause button.
4. **Save a star map.** Press **Star map**, and then **Save this map**. The browser downloads a picture.

Press `?` for the guide and the keys.

## What is proved, and what is only tested

The proofs are about the simulation. It's only tested that the page passes on what you do, and shows and saves the result.

Time passes in *ticks*, 240 to a night, and a night's last tick is its dawn. What's proved of every tick holds at dawn too, and "every cave" includes a new one of any seed. A night is *hungry* if it ends with the larva's hunger at 70 or more out of 100, even if it ate. The proofs treat each stone, stalactite and stalagmite as a box around it.

These are the rules of the brief, [SPEC.md](SPEC.md).

| Rule | Proved | Only tested |
|-|-|-|
| Each midge feeds at most one glowworm. | A midge touches at most one larva's threads. Each tick, a larva gains one meal for each midge in its untangled threads, and nothing else eases its hunger. A caught midge counts as one catch and leaves the air, and no midge is doubled. | Tests check which perch a midge is under, that an uncaught one stays until it's old or leaves the cave, and that the right one goes when two fly to the same light and height. |
| A larva shortens its threads after a tangle. | A larva that tangles ends that tick with shorter threads, and spins none while it's tangled. The longest that it dares to spin drops below the length that tangled, and comes back only at dawn, by at most 3 cm. | Tests check when threads tangle, that they're halved, and that it does dare longer ones again. |
| It moves only after several hungry nights. | A larva moves only at dawn, after at least three hungry nights in a row on its perch. A move or a fed night starts the count again. Time adds or removes a glowworm only at dawn. Nobody moves when you settle a larva, move a stone or open a save. | Tests check that such a larva does move, where it goes, and how fast hunger grows. |
| Threads never pass through rock. | In every cave, the air that threads hang and swing in holds their whole length and has no rock in it, however hard they're blown. | Tests check that threads are drawn inside that air, and rock inside its boxes. |
| No two larvae share a perch. | This is true of every cave. | |
| Hungry glowworms shine brighter. | Of two larvae, the hungrier has the greater glow, and a meal never adds to it. | Tests check that the picture shows this. On a saved map, a lone larva with hunger 100 outshines one with 85, on any two perches. |

These rules of the cave are proved too.

- No larva is on the three perches that a stalactite's root covers.
- No stone overlaps another, or the room that a column takes or will take, and nor do two columns. It's only tested that boxes which just touch don't overlap.
- Moving a stone is refused just when it would overlap. It changes no glowworm, except to shorten threads that it meets.
- Settling is refused just when the perch is taken or is rock, or the jar is empty. Otherwise it puts the jar's first larva on that perch. Nothing else changes.
- The jar is never over its limit. It's only tested that the limit is twelve.
- No tick moves a stone. Each dawn grows every stalactite and its stalagmite by their night's drip until they join, and no other tick changes the rock.
- The currents are always those worked out from the rock as it now is.

In the sections below, a rule is only tested unless it's marked **Proved**. The shape of the currents, the midges' flight and where eggs go are only tested too. A pen's drag, a drag within one frame and leaving arrows to the browser were only checked by hand.

## Keeping the cave

- **Time.** A night lasts 24 seconds, or passes 4 or 16 times as fast. The cave opens paused if your device asks for less motion.
- **Glowworms.** A larva that eats nine midges pupates, and leaves an heir. One that stays hungry crawls away, and in the end fades. There are 84 family names, so two families may share one.
- **Stones.** Midges hatch in the pool to a stone's left, and pools that run together raise more. A cairn shelters the ceiling to its right. **Currents** shows both, in either view. On the star map, shelter is a green wash and midges are amber specks.
- **The journal** keeps the last 200 nights, and its table shows ten. It also has eleven sightings to make, and a way to begin again. "A column" is seen at any dawn that leaves one standing.
- **The star map** charts and names constellations among the lights. A crowded one may go unlabeled.
- **A saved map** is 2400 by 1200 pixels, and doesn't depend on the clock, the window or the pointer. It shows each light at its true glow, with no flicker. It leaves out Currents, any unfinished drawing and a move's outline. Its lettering is in the device's own fonts.

### Pointing and clicking

- **Pointing** at any light, perch or stalactite gives its caption.
- **A mouse or a pen** settles a larva with one click, and a double click counts as one. If it strays more than 8 pixels from where it was pressed, even if it comes back, it settles, picks and puts down nothing. A smaller slip is a click where you let go.
- **A finger's** first tap on a bare perch shows its caption, and a second tap there settles a larva. A swipe only looks along the cave or the map. With no touch screen, a narrow window's hint says to scroll.
- **The arrow keys** choose a perch, and Enter acts as a click there. A narrow window scrolls to follow them. An arrow with Alt, Ctrl or Command is left to the browser.
- **Rock hides what's behind it.** Any part that you can see of a stalactite, a stalagmite or a column gives its caption, and rings its root. A click or a tap there settles nothing and picks up no stone, even if it slips off. Where two overlap, the nearer answers, and a light, a gap's ring or a stone that shows there answers for itself. You can reach a hidden perch by the arrows, or on the star map.

## Your figures

A *figure* is a shape that you draw on the star map, and each of its *stars* is a perch. A star is lit by whatever larva or pupa is on it, and is otherwise a *gap*. **My figures** lists each one's lit stars, run and best run, and lets you move, rename, erase or tend it.

Cancel, Escape, leaving the star map or beginning again drops a drawing or a move, and dropping one changes nothing in the cave. Another tab's save drops a move too. A drawing outlasts that, and is checked against the new cave when you finish.

The proofs of how a figure changes are about the cave's *atlas*, which holds them. It's only tested that the atlas gets the change that you chose, and that a refusal gives the right reason.

### Drawing

Press **Draw a figure**, and pick perches in turn, lit or bare, by a click, one tap or Enter. Picking settles nothing. Each star is joined to the one before. Pick one again to close a loop or to branch. Going back along a line adds no second line, and picking a star twice running does nothing. **Take back** or Backspace undoes the last pick. A refusal says why, and keeps your drawing.

A name has 1 to 24 characters once it's trimmed. A letter with its accents, or an emoji, is one character however it's typed.

- **Proved:** Every cave has at most eight figures, each of 3 to 12 stars, with names that differ in more than case. No star is on rock or in two figures. A figure or a name is refused just when it breaks a limit, and then nothing changes.
- **Proved:** Drawing, renaming, erasing or switching a figure makes that change and no other. No tick changes a figure's stars, lines, name or Tend switch, or adds or removes a figure. Nor does settling a larva or moving a stone.

### Moving

Press a figure's **Move**, and choose a new perch for its first star. Choosing settles nothing, and a dashed outline shows where the figure would go. Until you put it down, it's counted and tended in its old place. A refusal says why, and you choose again.

A click puts it down where you point, and so does a second tap on one perch. The first arrow steps from its first star, and each later one from where the arrows left off, whatever the pointer has done. The outline follows the arrows, the pointer or a first tap, whichever came last, and goes back to the arrows' perch when you point at none. Enter puts it down where the outline is.

- **Proved:** Its first star goes to the chosen perch, and every star and line shifts by the same lanes and rows, in the same order. Its run becomes 0, and it keeps its name, Tend switch, best run and place in the list. Nothing else in the cave changes, so its glowworms stay behind.
- **Proved:** A move is refused just when a star would be off the ceiling, on rock or in another figure, so it may overlap its own old place. A refused move changes nothing, and nor does putting the figure down just where it was.

### Runs and tending

Each figure has a **Tend** switch, which is off at first. At every dawn, glowworms fade, crawl and hatch, and then runs are counted. Next, the gaps of tended figures are settled from the jar, oldest figure first and stars in the order first picked. Last, an empty jar gets a stray larva.

Glowworms know nothing of figures, so only your stones can make them stay. A dawn that leaves a figure of five stars or more with a run of 30 or more is the sighting "A fixed constellation".

- **Proved:** Each dawn adds one to a figure's run if every star was lit before tending, and otherwise makes it 0. The best run rises to meet it. No other tick changes either.
- **Proved:** Time takes from the jar only at dawn, and only to put the first larvae, in order, on stars of tended figures. Whenever tending runs, it fills gaps until there are none or the jar is empty, and changes nothing else. With no figure tended, it changes nothing at all. It's only tested that it runs at every dawn, and that nothing else in a tick depends on figures.

### How they're shown

Your figures are rose, and a gap has a small hollow ring in both views. A star's caption names its figure. A figure is always named on the map, though in a crowd its name may lie over some lights, or stand apart with a dotted line to it.

The map's own constellations use neither your stars nor your names. Their names keep off your lines and stars, on the screen and on a saved map, even if one then goes unlabeled. In a wide font, a name may be narrowed to fit.

## Saving

The cave is saved in this one browser, and waits while you're away. A save has three parts: the cave, the journal, and the figures with their runs and switches. Beginning again replaces all three. An unfinished drawing isn't saved.

What you do is saved at once, and the passing of time every five seconds and as you leave. If a save fails, you're told and it's tried again.

When one tab saves, the others pause and go on from its cave. A tab that had unsaved changes tells you that they're lost.

### Damaged saves

A save is checked each time that it's read, and it isn't repaired. You're told of any part that's lost.

| The damaged part | What counts as damage | What you get |
|-|-|-|
| The cave | It's missing or can't be read, or it has two larvae with one perch or id, a larva on rock, rock inside other rock or too many in the jar. | You get a new cave. |
| The journal | It can't be read. | You keep the rest, with a fresh journal whose sightings can be made again. |
| The figures | They can't be read, or any one breaks a rule. | You keep the rest, with no figures. |

- **Proved:** The cave opens just when its own part can be read and passes the limit on counts, whatever the other two hold. Its figures open with it just when they can be read, pass that limit and are off its rock. Otherwise you get none, and they're marked as lost. Splitting a save into parts, what counts as unreadable or left out, and the limit itself are only tested.
- Every count has to be from 0 to 1,000,000,000,000, and any other is damage to its part. That covers ticks, ids, families, generations, meals, nights, midges' ages, runs and every number in the journal. The ticks would take almost 200 years at 16× to get there. A count that's set near the limit can run past it with no error, which damages the next save.
- A misspelled or repeated name is damage to the part that it names or lies in. A strange name beside all three parts is passed over.
- A save that cleanly lacks a journal or figures opens with none, and with no message.
- Saved threads that reach into rock are just shortened, and midges outside the cave are dropped.
- From the next save on, the browser's local storage keeps the damaged text. It's under "glowworm-ceiling.unread" if the cave was lost, and otherwise under "glowworm-ceiling.replaced". Each holds only the latest, if there's room.

## Known limits

- You can't take back a larva that you've settled, and moving a figure back doesn't restore its run.
- A click goes through a message, to whatever is behind it. One that's made while the view turns goes by the view that's coming. Either can spend a larva.
- Pointing just beside rock offers the nearest perch, which may be a hidden one.
- You aren't told when another tab's save drops a move or a rename. The click that was meant to put the figure down then settles a larva.
- Clearing the browser's data loses the cave, and killing the browser can lose the last minute. If two tabs save within a few milliseconds, one's change can be lost, since a browser has no lock on its storage. None of these gives a message.
- The page can't export or import a cave, or go back to a damaged save's text.
- A field that's cleanly missing from a save, such as "worms", can pass with no message.
- A figure's name can be made of invisible characters, or lie nearer to a neighbor than to its own figure.
- A long caption is cut off in some windows, and moving the mouse to its scroll bar changes it.
- On the screen, a hungrier larva can look the dimmer, through distance in the cave or a flicker of up to 16%, even when paused. On a saved map, nearby halos add to a light, and a figure's name may lie over it.
- On the screen, a thread can pass in front of rock in another row, or behind it. Midges do fly through rock.
- The page has been tried only in Chromium with no GPU, which paints a large colony at about 10 frames a second. Touch has been tried only in Chromium's emulation. Nobody has used a screen reader on it, or listened to the sound.

## The code

In the code, a *figure* is always the keeper's, a *constellation* is always automatic, and only figures are *tended*.

- **site/src/rules/** is the simulation, with no vars or views. Start at cave.stet, then cave/brief.stet for the brief's rules and cave/tick.stet for one tick. Figures are in atlas.stet. saves.stet reads a save, and says how its type is guarded.
- **site/src/picture/** paints a cave on a canvas. Start at scene.stet. sightlines.stet says which rock can be seen at a point.
- **The rest of site/src/** is the page, which starts at app.stet.
  - game.stet keeps the cave, outlook.stet the view, hand.stet what you're aiming at, and errand.stet whether a click settles, picks or puts down.
  - clicks.stet, arrows.stet, dragging.stet and stone_handles.stet take your input. They use viewport.stet to turn pixels into the picture's units, and pointing.stet to ask which perch is there.
  - saving.stet decides when to save, and follows other tabs.
- **site/src/helpers/** has all that the tests share. The tests themselves stand beside the code.

The page uses Stet's look, icons, tabs, dialogs, toasts, tooltips, shortcuts and data table. It leaves out extra/zoomable, whose drags, double clicks and arrow keys are the ones that move stones and settle larvae here.
