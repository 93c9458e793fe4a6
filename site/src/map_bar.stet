// The star map's buttons. They're outside the picture, so they stay in reach as it scrolls.
import icons { Icon }
import ./captions
import ./errand { Drawing, Move }
import ./outlook

pub view MapBar(on.save, children: view()) {
  <div class="map-bar" tabindex="-1">
    match errand.current {
      :settling => <MapButtons on.save={await on.save()}/>
      :drawing(drawing) => <DrawingForm drawing={drawing} on.save={await on.save()}/>
      :moving(move) => <MovingButtons move={move} on.save={await on.save()}/>
    }
    <div class="notes">children()</div>
  </div>
}

view MapButtons(on.save) {
  <div class="buttons">
    <button class="ghost" on.click={errand.begin_drawing()}>
      <Icon name={icons.pencil}/>"Draw a figure"
    </button>
    <button class="ghost" on.click={outlook.read(:figures)}>
      <Icon name={icons.list}/>"My figures"
    </button>
    <SaveButton on.save={await on.save()}/>
  </div>
}

view SaveButton(on.save) {
  <button class="ghost" on.click={await on.save()}>
    <Icon name={icons.download}/>"Save this map"
  </button>
}

view MovingButtons(move: Move, on.save) {
  <div class="buttons" role="group" aria-label="Your move">
    <button class="ghost" on.click={errand.drop()}><Icon name={icons.x}/>"Cancel"</button>
    <SaveButton on.save={await on.save()}/>
  </div>
  if move.objection is some(objection) { <p role="alert">{captions.reason_for(objection)}</p> }
}

view DrawingForm(drawing: Drawing, on.save) {
  var name = ""

  <form class="buttons" aria-label="Your drawing" on.submit={errand.finish_drawing(@name)}>
    <input aria-label="Name" placeholder="Name it" autocomplete="off" value={edit @name}/>
    <button class="primary">"Finish"</button>
    <button type="button" class="ghost" on.click={errand.take_back()}>"Take back"</button>
    <button type="button" class="ghost" on.click={errand.drop()}>"Cancel"</button>
    <button type="button" class="ghost icon" aria-label="Save this map" on.click={await on.save()}>
      <Icon name={icons.download}/>
    </button>
  </form>
  <p class="sr-only" role="status">{captions.progress_of(drawing.picks)}</p>
  if drawing.objection is some(objection) { <p role="alert">{captions.reason_for(objection)}</p> }
}
