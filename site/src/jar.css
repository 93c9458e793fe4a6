.jar { display: flex; align-items: center; gap: 0.6rem; }
.jar svg { width: 2.2rem; }
.jar path { fill: #46e1ff0d; stroke: #6f93ad; stroke-linejoin: round; }
.jar circle { fill: #c8fff5; filter: drop-shadow(0 0 2px #46e1ff); }
.jar p { font-size: 0.75rem; }
.jar b { display: block; font: 1.4rem/1 var(--font-heading); color: var(--glow); }

p { margin: 0; font-size: 0.84rem; line-height: 1.35; color: var(--faint); }
h2 { margin: 0; font: italic 400 1.1rem/1.4 var(--font-heading); }

/* Its height is fixed, or the picture would jump under the pointer as the words changed. */
#caption {
  flex: 1 1 14rem;
  height: 4rem;
  padding-left: 1.2rem;
  overflow: hidden auto;
  border-left: 1px solid var(--border);
  align-content: center;
}

@media (max-width: 64rem) {
  #caption { height: 5.4rem; }
}

@media (max-width: 50rem) {
  #caption { height: 7rem; padding-left: 0.8rem; }
  h2 { font-size: 1rem; }
  .jar { flex-direction: column; gap: 0.2rem; text-align: center; }
}
