// The star map's buttons. They're outside the picture, so they stay in reach as it scrolls.
import icons { Icon }
import ./captions
import ./drawing
import ./moving
import ./outlook
import ./rules/space { Spot }

pub view MapBar(on.save, children: view()) {
  <div class="map-bar" tabindex="-1">
    if drawing.picks is some(picks) {
      <DrawingForm picks={picks} on.save={await on.save()}/>
    } else if moving.is_under_way {
      <MovingButtons on.save={await on.save()}/>
    } else {
      <div class="buttons">
        <button class="ghost" on.click={drawing.begin()}>
          <Icon name={icons.pencil}/>"Draw a figure"
        </button>
        <button class="ghost" on.click={outlook.read(:figures)}>
          <Icon name={icons.list}/>"My figures"
        </button>
        <SaveButton on.save={await on.save()}/>
      </div>
    }
    <div class="notes">children()</div>
  </div>
}

view SaveButton(on.save) {
  <button class="ghost" on.click={await on.save()}>
    <Icon name={icons.download}/>"Save this map"
  </button>
}

view MovingButtons(on.save) {
  <div class="buttons" role="group" aria-label="Your move">
    <button class="ghost" on.click={moving.drop()}><Icon name={icons.x}/>"Cancel"</button>
    <SaveButton on.save={await on.save()}/>
  </div>
  if moving.objection is some(objection) { <p role="alert">{captions.reason_for(objection)}</p> }
}

view DrawingForm(picks: List<Spot>, on.save) {
  var name = ""

  <form class="buttons" aria-label="Your drawing" on.submit={drawing.finish(@name)}>
    <input aria-label="Name" placeholder="Name it" autocomplete="off" value={edit @name}/>
    <button class="primary">"Finish"</button>
    <button type="button" class="ghost" on.click={drawing.take_back()}>"Take back"</button>
    <button type="button" class="ghost" on.click={drawing.drop()}>"Cancel"</button>
    <button type="button" class="ghost icon" aria-label="Save this map" on.click={await on.save()}>
      <Icon name={icons.download}/>
    </button>
  </form>
  <p class="sr-only" role="status">{captions.progress_of(picks)}</p>
  if drawing.objection is some(objection) { <p role="alert">{captions.reason_for(objection)}</p> }
}
