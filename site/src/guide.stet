// How to keep the cave.
import icons { Icon }
import widgets/dialog
import widgets/shortcuts
import ./commands

pub view Guide(on.close) {
  <dialog.Sheet side={:right} class="drawer" aria-label="Keeping the cave" on.close={on.close()}>
    <header>
      <h2>"Keeping the cave"</h2>
      <button class="ghost icon" aria-label="Close" on.click={on.close()}>
        <Icon name={icons.x}/>
      </button>
    </header>
    <h3>"Light is hunger"</h3>
    <p>
      "A hungry larva shines brighter and lowers longer threads, to draw in the midges that rise "
      "from the stream. Each meal dims it. But the colony grows to meet its food, so in the long "
      "run more midges give you more lights, at much the same glow."
    </p>
    <h3>"Settle larvae"</h3>
    <p>
      "Click a bare perch on the ceiling to settle a larva from your jar. The best perches are out "
      "of the draft and over still water. After nine midges a larva pupates, once it isn't hungry, "
      "and its heir takes over the perch. After three hungry nights it may crawl away, and after "
      "ten it fades. With a finger, tap a perch once to read about it, and again to settle it."
    </p>
    <h3>"Move stones"</h3>
    <p>
      "The stream runs to the left, and midges hatch in the pool behind each stone. Pools that run "
      "together raise far more. The draft blows to the right, and tangles long threads. A cairn "
      "shelters the ceiling behind it, and so does a column, once its two halves have joined."
    </p>
    <h3>"Draw your own figures"</h3>
    <p>
      "On the star map, press Draw a figure, and pick 3 to 12 perches in turn, lit or bare. Each is "
      "joined to the one before, and you can pick one again to close a loop or branch. Take back "
      "undoes your last pick. Then give it a name of its own, of up to 24 characters, and finish. "
      "Cancel, Escape or leaving the map drops the drawing. You can keep eight figures, and no "
      "star can be on rock or in two of them. To choose a place, turn on Currents, which shows "
      "shelter in green and midges in amber. On a phone, swipe to see the rest of the map."
    </p>
    <h3>"Keep them alight"</h3>
    <p>
      "A star with no larva or pupa on it is a gap, and has a hollow ring. Each dawn adds one to "
      "the run of a figure with no gap, and ends any other's. My figures, on the star map, lists "
      "the runs, and lets you move, rename, erase or tend each figure. After the runs are counted, the "
      "gaps of tended figures are settled from your jar until it's empty, oldest figure first. "
      "Glowworms know nothing of figures, so only your stones can make them stay. Your figures are "
      "saved with the cave, and go when you begin a new one."
    </p>
    <h3>"Move a figure"</h3>
    <p>
      "In My figures, press Move, and choose a new perch for the figure's first star. A dashed "
      "outline shows where it would go. Click to put it down, or use the arrow keys and Enter. With "
      "a finger, tap once to see the outline, and again to put it down. No star can go off the "
      "ceiling, on rock or into another figure. Cancel, Escape or leaving the map drops the move. "
      "The figure keeps its name, its Tend switch, its turn at the jar and its best run. Its "
      "glowworms stay behind, and its run starts again, unless you put it back just where it was."
    </p>
    <h3>"Keys"</h3>
    <p>
      "Tab to the ceiling or to a stone, and use the arrow keys. Enter settles a larva, picks a "
      "star if you're drawing, or puts down a figure that you're moving."
    </p>
    <shortcuts.Sheet commands={commands.all}/>
  </dialog.Sheet>
}
