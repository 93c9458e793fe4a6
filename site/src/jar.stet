// The larvae that are waiting for a perch, and the caption beside them.
import ./errand
import ./game
import ./picture/noise { wobble }

pub view Jar() {
  <div class="jar">
    <svg viewBox="0 0 36 46" aria-hidden="true">
      <path d="M10 2h16v5h-16zM11 7c0 4-8 4-8 10v22q0 5 5 5h20q5 0 5-5v-22c0-6-8-6-8-10"/>
      for i in 0..game.cave.jar.size {
        <circle
          cx={10.0 + 8.0 * F64(i % 3) + 2.0 * wobble(i, 1)}
          cy={38.0 - 6.5 * F64(i / 3) + 2.0 * wobble(i, 2)}
          r="1.5"
        />
      }
    </svg>
    <p id="jar"><b>"{game.cave.jar.size}"</b>" to settle"</p>
  </div>
}

pub view Caption() {
  <div id="caption">
    <h2 aria-live="polite">{errand.caption.title}</h2>
    <p>{errand.caption.detail}</p>
  </div>
}
