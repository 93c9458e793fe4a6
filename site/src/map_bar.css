.map-bar {
  position: relative;
  display: flex;
  align-items: center;
  justify-content: space-between;
  gap: 0 1rem;
  padding: 0 var(--gutter);
}

.buttons { display: flex; align-items: center; gap: 0.3rem; }
.notes { display: flex; justify-content: space-between; white-space: nowrap; }
.ghost { color: var(--amber); }

@media (max-width: 50rem) and (orientation: portrait) {
  .map-bar { flex-direction: column-reverse; align-items: stretch; }
}

@media (max-width: 30rem) {
  .buttons { justify-content: space-between; }
  button { padding-inline: 0.5rem; }
  button :global(svg) { display: none; }
}

/* A large picture has room for this under its chart, and so keeps its size as the view turns. */
@media (min-width: 78rem) and (min-height: 45rem) {
  .map-bar { position: absolute; inset: auto 0 0; }
}
