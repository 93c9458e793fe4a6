.stage {
  container-type: size;
  display: grid;
  min-height: 15rem;
  overflow: auto hidden;
  scrollbar-width: thin;
}

/* The pointer's position is only right if the picture keeps its shape. */
.picture {
  position: relative;
  width: min(100cqw, 200cqh);
  aspect-ratio: 2;
  margin: auto;
  overflow: clip;
  isolation: isolate;
  user-select: none;
  -webkit-tap-highlight-color: transparent;
}

canvas { display: block; width: 100%; outline-offset: -2px; }
.aiming { cursor: pointer; }

/* On a phone held upright, the cave is too small to touch unless it scrolls sideways. */
@media (max-width: 50rem) and (orientation: portrait) {
  .picture { width: 200cqh; }
}
