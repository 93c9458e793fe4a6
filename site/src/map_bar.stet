// The star map's buttons. They're outside the picture, so they stay in reach as it scrolls.
import icons { Icon }

pub view MapBar(on.save, children: view()) {
  <div class="map-bar">
    <div class="buttons">
      <button class="ghost" on.click={await on.save()}>
        <Icon name={icons.download}/>"Save this map"
      </button>
    </div>
    <div class="notes">children()</div>
  </div>
}
