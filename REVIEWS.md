# Reviews

## 2027-01-08, of commit 45afcf0

One bug, and a small one. I found no panic, no broken proved rule, and no lost work beyond what README.md warns of. A perch is (lane, row).

### Bug: pointing at a stalactite doesn't tell you about it, and a click on it spends a larva

- **Input.** Open a new cave of seed 1, paused, in the cave view of a window 1440 by 900. Point at the middle of the leftmost stalactite, at pixel (207, 300) of the window. Then click.
- **Right answer.** The stalactite's caption, which begins "A stalactite, 56 cm from its stalagmite". README.md says "Point at any light, perch or stalactite to read about it". That caption says that nothing can perch there, so the click should settle nothing.
- **What it did.** The caption was "An open perch with few midges. Settle a larva of the Merak family here", with a ring drawn on the rock. The click took the jar from 12 to 11, and settled a larva on (2, 5), which is hidden behind the stalactite. A larva can't be taken back.
- **How widely.** Six of the seven stalactites gave their caption at the root, and nowhere that I tried from 15 to 195 pixels below it. The seventh, in the back row, gave it for 30 pixels. On night 61, the body of the column at (18, 5) gave the captions of perches and glowworms behind it, or none.

### For the owner to decide

I saw each of these. They're deliberate or arguable, but could hurt a keeper.

- **A slip of the mouse changes where the arrows start.** The ticket says that they start from the figure's first star, and README.md adds "or from the perch that you're pointing at". But clicking Move leaves the pointer over the map. With a figure at (3, 7), I clicked Move, moved the mouse one pixel, and pressed Left and Enter. It went to (43, 0) and not (2, 7), and its run of 7 became 0. The outline does follow the pointer. A move can't be undone, since moving back doesn't restore the run.
- **Another tab's save drops a move with no message,** if this tab is paused. The outline and Cancel go, and the click that was meant to put the figure down settles a larva.
- **A rename can be ignored with no message.** If another tab renames the figure while the dialog is open, "Rename it" closes the dialog and changes nothing.
- **A damaged save has no way back.** With its last five bytes cut off, the whole cave is replaced. One figure with a bad run costs all the figures. The keeper is told, and the browser keeps the old text, but the page can't export, import or restore a cave.
- **A name can be invisible.** A lone zero-width space (U+200B) is accepted, and the caption then reads "Look for ."
- **A figure's name can look like its neighbor's.** In the ticket's case 8, on night 61, "The Winding Way of 2 10" lies right under the figure at (2, 7), with no dotted line to its own.

README.md also warns that killing the browser can lose a minute, and that two tabs which save within milliseconds can lose a change. I didn't try those.

### What I tried

All of it was in the built page, in Chromium, with touch emulated.

- **Moves.** 82 random attempts by mouse on three figures, checked against a separate model. Each refusal, shape and run agreed, and the rest of the cave never changed. Also the keys, a held Enter, and ten window sizes from 320 to 1920 wide.
- **The cave's rules.** 709 saves over 20 nights, while dragging cairns. No perch was shared and no thread was in a stone. Meals equaled catches, 272 tangles all shortened threads, and 234 crawls all came at a third hungry dawn or later.
- **Automatic names.** The drawn text was measured against the drawn lines in every frame of case 8, and in eight random caves of 100 to 555 lights, on the screen and in the saved picture. None crossed, and 16× kept close to its pace.
- **Names.** Twenty unusual ones, each followed by a reload: emoji, accents, right-to-left text, half a surrogate pair and `__proto__`.
- **Doing things twice, or out of turn.** Double clicks and double taps on nine buttons, shortcuts behind three dialogs, and a stone let go outside the picture.
- **Saving.** Two tabs moving or renaming one figure, storage that's full or blocked, damaged saves, and going Back to a page after another tab has saved.
