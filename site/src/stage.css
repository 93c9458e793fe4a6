.frame { position: relative; display: grid; grid-template: 1fr auto / minmax(0, 1fr); }

.stage {
  container-type: size;
  display: grid;
  min-height: 15rem;
  margin: 0;
  padding: 0;
  overflow: auto hidden;
  scrollbar-width: thin;
}

/* The pointer's position is only right if the picture keeps its shape. */
.picture {
  position: relative;
  width: min(100cqw, 200cqh);
  aspect-ratio: 2;
  margin: auto;
  overflow: clip;
  isolation: isolate;
  user-select: none;
  -webkit-tap-highlight-color: transparent;
}

canvas { display: block; width: 100%; outline-offset: -2px; touch-action: manipulation; }
.aiming { cursor: pointer; }

.legend {
  display: flex;
  justify-content: center;
  gap: 0.7rem;
  margin: 0;
  padding: 0;
  list-style: none;
  font-size: 0.8rem;
  pointer-events: none;
}

.picture .legend { position: absolute; inset: auto 1rem 0.3rem; gap: 1.4rem; }
.legend li { display: flex; align-items: center; gap: 0.4rem; margin: 0; }
.legend li::before { content: ""; width: 0.7rem; height: 0.7rem; border-radius: 1rem; }
.legend .draft::before { width: 1.4rem; height: 2px; background: #8ccdff; }
.legend .shelter::before { background: #4fd68a; }
.legend .pool::before { background: var(--amber); }
.swipe { display: none; color: var(--faint); }

/* On a phone held upright, the cave is too small to touch unless it scrolls sideways. */
@media (max-width: 50rem) and (orientation: portrait) {
  .picture { width: 200cqh; }
  .legend { justify-content: start; }
  .swipe { display: inline; }
}

/* On a phone held sideways, the cave takes the width and the page scrolls down to the controls. */
@media (max-height: 30rem) {
  .stage { min-height: min(50vw, 80dvh); }
}
