@import "stet/look";

@palette { color: #46d5e8; gray: cool }

main {
  /* The picture's edges fade to this same color. */
  --background: #03060d;
  --foreground: #cfe2ee;
  --card: #0a1424;
  --popover: #0a1424;
  --muted: #0c1728;
  --muted-foreground: #8aa2b8;
  --accent: #14263c;
  --border: #1a2c44;
  --faint: #8aa2b8;
  --glow: #6fe6ff;
  --amber: #ffc583;
  --gutter: clamp(0.8rem, 2.5vw, 2.2rem);
  --font-heading: "Iowan Old Style", "Palatino Linotype", Palatino, "Liberation Serif", serif;

  display: grid;
  grid-template: auto 1fr auto / minmax(0, 1fr);
  min-height: 100dvh;
  color: var(--foreground);
  background: var(--background);
}

main > footer {
  display: flex;
  flex-wrap: wrap;
  align-items: center;
  gap: 0.5rem 1.2rem;
  padding: 0.4rem var(--gutter) 0.8rem;
}

.controls { display: flex; flex-wrap: wrap; align-items: center; gap: 0.4rem; }
.controls [aria-pressed="true"] { color: var(--glow); background: #12344a; }
.controls .tools { display: flex; gap: 0.1rem; }
.controls .segmented { background: var(--muted); }
.controls [role="tablist"] { margin: 0 1rem 0 0; }

dialog, .toast { color: var(--foreground); }
dialog h2 { margin: 0; font: italic 400 1.6rem var(--font-heading); color: #d5f6ff; }
.drawer { width: min(44rem, 100vw); max-width: 100vw; }
.drawer header { display: flex; align-items: center; justify-content: space-between; }
.drawer h3 { margin: 1.4rem 0 0.6rem; font: italic 400 1.2rem var(--font-heading); }

/* A toast lies over the stream, so it mustn't stop anyone from reaching a stone. */
.toasts { --toasts-inset: auto var(--gutter) 5.6rem auto; }
main:has(.map-bar) .toasts { --toasts-inset: auto var(--gutter) 10rem auto; }
.toasts, .toast { pointer-events: none; }
.toast { background: #0a1424e0; font-size: 0.84rem; }
.toast button { pointer-events: auto; }

@media (max-width: 80rem) {
  .controls { width: 22rem; justify-content: space-between; gap: 0.2rem; }
  .controls .tools { flex: 1; justify-content: space-between; }
}

@media (max-width: 44rem) {
  .controls { width: 100%; }
  .toasts { --toasts-inset: auto var(--gutter) 13.5rem auto; }
  main:has(.map-bar) .toasts { --toasts-inset: auto var(--gutter) 18rem auto; }
}
