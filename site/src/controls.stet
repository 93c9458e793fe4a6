// The buttons under the cave.
import icons { Icon }
import widgets/tabs
import ./game { Pace }
import ./outlook { Sight }
import ./sound

pub view Controls() {
  <div class="controls">
    <tabs.Tabs
      id="sights"
      aria-label="View"
      items={Sight.all}
      selected={outlook.sight}
      on.select={outlook.look_at(value)}
    >
      view label(sight) { {sight.label} }
    </tabs.Tabs>
    <Paces/>
    <Tools/>
  </div>
}

view Paces() {
  <div class="segmented" role="group" aria-label="Pace">
    <button aria-label="Pause" aria-pressed={game.is_paused} on.click={game.toggle_pause()}>
      <Icon name={icons.pause}/>
    </button>
    for pace in Pace.all {
      <button
        aria-pressed={pace == game.pace and not game.is_paused}
        on.click={game.set_pace(pace)}
      >
        {pace.label}
      </button>
    }
  </div>
}

view Tools() {
  <div class="tools">
    <button
      class="ghost"
      aria-pressed={outlook.wants_currents}
      on.click={outlook.toggle_currents()}
    >
      <Icon name={icons.wind}/>"Currents"
    </button>
    <button class="ghost" on.click={outlook.read(:journal)}>
      <Icon name={icons.book_open}/>"Journal"
    </button>
    <button
      class="ghost icon"
      aria-label="Sound"
      data-tip="Hear each catch"
      aria-pressed={sound.is_on}
      on.click={sound.toggle()}
    >
      <Icon name={if sound.is_on { icons.volume_2 } else { icons.volume_x }}/>
    </button>
    <button
      class="ghost icon"
      aria-label="Guide"
      data-tip="How to keep the cave"
      on.click={outlook.read(:guide)}
    >
      <Icon name={icons.circle_question_mark}/>
    </button>
  </div>
}
