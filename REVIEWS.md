# Reviews

## 2027-01-08, of commit 45afcf0

One bug, and a small one. I found no panic, no broken proved rule, and no lost work beyond what README.md warns of. A perch is (lane, row).

### Bug: pointing at a stalactite doesn't tell you about it, and a click on it spends a larva

- **Input.** Open a new cave of seed 1, paused, in the cave view of a window 1440 by 900. Point at the middle of the leftmost stalactite, at pixel (207, 300) of the window. Then click.
- **Right answer.** The stalactite's caption, which begins "A stalactite, 56 cm from its stalagmite". README.md says "Point at any light, perch or stalactite to read about it". That caption says that nothing can perch there, so the click should settle nothing.
- **What it did.** The caption was "An open perch with few midges. Settle a larva of the Merak family here", with a ring drawn on the rock. The click took the jar from 12 to 11, and settled a larva on (2, 5), which is hidden behind the stalactite. A larva can't be taken back.
- **How widely.** Six of the seven stalactites gave their caption at the root, and nowhere that I tried from 15 to 195 pixels below it. The seventh, in the back row, gave it for 30 pixels. On night 61, the body of the column at (18, 5) gave the captions of perches and glowworms behind it, or none.

### For the owner to decide

I saw each of these. They're deliberate or arguable, but could hurt a keeper.

- **A slip of the mouse changes where the arrows start.** The ticket says that they start from the figure's first star, and README.md adds "or from the perch that you're pointing at". But clicking Move leaves the pointer over the map. With a figure at (3, 7), I clicked Move, moved the mouse one pixel, and pressed Left and Enter. It went to (43, 0) and not (2, 7), and its run of 7 became 0. The outline does follow the pointer. A move can't be undone, since moving back doesn't restore the run.
- **Another tab's save drops a move with no message,** if this tab is paused. The outline and Cancel go, and the click that was meant to put the figure down settles a larva.
- **A rename can be ignored with no message.** If another tab renames the figure while the dialog is open, "Rename it" closes the dialog and changes nothing.
- **A damaged save has no way back.** With its last five bytes cut off, the whole cave is replaced. One figure with a bad run costs all the figures. The keeper is told, and the browser keeps the old text, but the page can't export, import or restore a cave.
- **A name can be invisible.** A lone zero-width space (U+200B) is accepted, and the caption then reads "Look for ."
- **A figure's name can look like its neighbor's.** In the ticket's case 8, on night 61, "The Winding Way of 2 10" lies right under the figure at (2, 7), with no dotted line to its own.

README.md also warns that killing the browser can lose a minute, and that two tabs which save within milliseconds can lose a change. I didn't try those.

### What I tried

All of it was in the built page, in Chromium, with touch emulated.

- **Moves.** 82 random attempts by mouse on three figures, checked against a separate model. Each refusal, shape and run agreed, and the rest of the cave never changed. Also the keys, a held Enter, and ten window sizes from 320 to 1920 wide.
- **The cave's rules.** 709 saves over 20 nights, while dragging cairns. No perch was shared and no thread was in a stone. Meals equaled catches, 272 tangles all shortened threads, and 234 crawls all came at a third hungry dawn or later.
- **Automatic names.** The drawn text was measured against the drawn lines in every frame of case 8, and in eight random caves of 100 to 555 lights, on the screen and in the saved picture. None crossed, and 16× kept close to its pace.
- **Names.** Twenty unusual ones, each followed by a reload: emoji, accents, right-to-left text, half a surrogate pair and `__proto__`.
- **Doing things twice, or out of turn.** Double clicks and double taps on nine buttons, shortcuts behind three dialogs, and a stone let go outside the picture.
- **Saving.** Two tabs moving or renaming one figure, storage that's full or blocked, damaged saves, and going Back to a page after another tab has saved.

## 2027-01-08, a second look, of commit 4bc1f0c

The code is the same as above, and I looked where that review didn't. I found two bugs, and both need a damaged save, which I made by hand. I found no panic.

Both start from the same save: a new cave of seed 1, left alone until night 79. It has 147 lights, and all seven columns have joined. It's stored under "glowworm-ceiling".

### Bug: one wrong letter in a save loses the cave, and the keeper isn't told

- **Input.** Add a figure to that save. Change `"cave"` to `"cavx"` in its text, and open the page.
- **Right answer.** "Your saved cave couldn't be read, so this is a new one", as you get if `"jar"` is changed to `"jax"`. README.md says that a save is checked each time that it's read, and that the keeper is told when the cave, the journal or the figures are lost.
- **What it did.** It opened a new cave on night 1, with no figure, no journal and no message, and saved that in the old one's place.
- **How widely.** Changing the last letter of these names gave no message either, and each loss was saved once the cave ran. `"worms"` opened night 79 with no lights. `"stones"` opened it with no stones, and `"formations"` with no columns. `"atlas"` lost the figure. `"journal"` and `"nights"` lost the 78 nights. Each time, the browser kept the old text under "glowworm-ceiling.replaced", which neither the page nor README.md mentions.

### Bug: after a lost journal, the sighting "A column" can never be made again

- **Input.** In that save, set the journal's `tonight.caught` to -1. Open the page, which says that only the journal was lost. Run for 20 nights, and open the journal.
- **Right answer.** "A column" can be made. README.md says that with a fresh journal "the sightings can be made again".
- **What it did.** "A colonnade" was made again on night 79, but on night 99 "A column" still said "Wait for a stalactite to reach its stalagmite". There's none left to wait for after night 70, so this cave can never have all eleven.

### For the owner to decide

I saw each of these. The first three spend a larva where the keeper didn't mean to, and a larva can't be taken back.

- **Dragging the mouse across the ceiling counts as a click where you let go.** A window of 720 by 900 says "Swipe to look along the cave", even with a mouse. Dragging from pixel (600, 200) to (300, 200) scrolled nothing, and settled a larva on (8, 2). On the star map, such a drag picked a star while drawing, though README.md says that "swiping picks nothing". While moving, it put the figure down, and its run of 7 became 0. In a wide window, trying to drag a light or a stalagmite to a bare perch also settles a larva.
- **A click on a message goes through it.** The style sheet does this so that you can reach the stones, but on the star map the messages lie over perches. At 1440 by 900, clicking the words of "A dim contentment" settled a larva on (44, 9), behind them.
- **A click while the view is turning goes by the view that's coming.** The turn takes 1.4 seconds. I pointed at (42, 2) on the star map, pressed M and clicked at once. The larva went to (43, 5).
- **A long caption is cut off in some windows.** On night 79, the caption of (20, 2) loses its last line at 1030 by 768 and at 810 by 1080. It gets a scroll bar, but moving the mouse there changes the caption. A figure's name makes it worse: with one of 23 characters, a caption was cut off at 1366 by 768 too.
- **The two losses that README.md warns of are real, and give no message.** Killing the browser 1, 8 or 20 seconds after settling a larva lost it, and after 65 seconds it was kept. With a click in each of two tabs, one larva was lost in all five tries that were up to 5 ms apart, and in none of five at 10 ms or more.

### What I tried

All of it was in the built page, in Chromium, with touch emulated. Apart from the above, it held up.

- **A long life.** One cave ran for 215 nights at 16× with the journal open. It kept its pace, the journal stopped at 200 nights, and the save was 73 KB. Also sorting the journal's table, and a cave with no lights and an empty jar.
- **Automatic names against each other.** None overlapped another in 2,156 frames, up to night 252.
- **An upgrade.** A save from ede8ae1, before there were figures, opened with its night and its lights. A tab that was still running that old page couldn't save over a new figure, and said that it couldn't save.
- **Stones.** Each of the seven was dragged a short way and toward two corners, by mouse and by finger. Just that stone moved each time, and no larva was settled.
- **Typing a name.** Shortcut letters, Backspace in the empty box, and Escape while composing Japanese all left the drawing alone.
- **Windows.** Captions in 15 sizes, a phone turned sideways, a light color scheme, and closing a drawer by a click or a tap on the map behind it.
- **Sound,** measured and not heard. It peaked at 6% of full scale at 16×, and died away within five seconds of being switched off.

I didn't try a real touch screen, a screen reader or another browser.
