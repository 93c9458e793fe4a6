.map-bar {
  position: relative;
  display: flex;
  align-items: center;
  justify-content: space-between;
  gap: 0 1rem;
  padding: 0 var(--gutter);
  outline: none;
}

.buttons { display: flex; flex-flow: row; align-items: center; gap: 0.3rem; margin: 0; }
button { flex: none; }
input { flex: 1; width: 11rem; min-width: 0; }
.notes { display: flex; flex-wrap: wrap; justify-content: space-between; white-space: nowrap; }
.ghost { color: var(--amber); }

/* A refusal takes no room, or the chart would jump under the pointer. */
[role="alert"] {
  position: absolute;
  bottom: 2.9rem;
  max-width: calc(100% - 2 * var(--gutter));
  margin: 0;
  padding: 0.3rem 0.7rem;
  border: 1px solid var(--amber);
  border-radius: var(--radius);
  font-size: 0.84rem;
  overflow-wrap: anywhere;
  background: var(--card);
  pointer-events: none;
}

@media (max-width: 50rem) and (orientation: portrait) {
  .map-bar { flex-direction: column-reverse; align-items: stretch; }
}

@media (max-width: 30rem) {
  .buttons { justify-content: space-between; gap: 0.2rem; }
  button { padding-inline: 0.35rem; font-size: min(0.875rem, 4.2vw); }
  button:not(.icon) :global(svg) { display: none; }
}

/* A large picture has room for this under its chart, and so keeps its size as the view turns. */
@media (min-width: 78rem) and (min-height: 45rem) {
  .map-bar { position: absolute; inset: auto 0 0; }
}
