// How to keep the cave.
import icons { Icon }
import widgets/dialog
import widgets/shortcuts
import ./commands

pub view Guide(on.close) {
  <dialog.Sheet side={:right} class="drawer" aria-label="Keeping the cave" on.close={on.close()}>
    <header>
      <h2>"Keeping the cave"</h2>
      <button class="ghost icon" aria-label="Close" on.click={on.close()}>
        <Icon name={icons.x}/>
      </button>
    </header>
    <h3>"Light is hunger"</h3>
    <p>
      "A hungry larva shines brighter and lowers longer threads, to draw in the midges that rise "
      "from the stream. Each meal dims it. So a brilliant ceiling is a starving one, and it's for "
      "you to choose how bright yours will be."
    </p>
    <h3>"Settle larvae"</h3>
    <p>
      "Click a bare perch on the ceiling to settle a larva from your jar. The best perches are out "
      "of the draft and over still water. After nine midges a larva pupates, once it isn't hungry, "
      "and its heir takes over the perch. After three hungry nights it may crawl away, and after "
      "ten it fades."
    </p>
    <h3>"Move stones"</h3>
    <p>
      "The stream runs to the left, and midges hatch in the pool behind each stone. Pools that run "
      "together raise far more. The draft blows to the right, and tangles long threads. A cairn "
      "shelters the ceiling behind it, and so does a column, once its two halves have joined."
    </p>
    <h3>"Keys"</h3>
    <p>"Tab to the ceiling or to a stone, and use the arrow keys. Enter settles a larva."</p>
    <shortcuts.Sheet commands={commands.all}/>
  </dialog.Sheet>
}
