button {
  all: unset;
  position: absolute;
  border-radius: 0.6rem;
  cursor: grab;
  touch-action: none;
}

/* A slab at the back is only a few pixels high, so each handle reaches a little past its stone. */
button::before { content: ""; position: absolute; inset: -4px -4px -14px; }
button:active { cursor: grabbing; }
button.on-rock { cursor: pointer; }
button:focus-visible { outline: 1px dashed var(--glow); }
