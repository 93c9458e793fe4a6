header {
  display: flex;
  flex-wrap: wrap;
  align-items: center;
  justify-content: space-between;
  gap: 0.4rem 2rem;
  padding: 0.8rem var(--gutter) 0.4rem;
}

h1 {
  margin: 0;
  font: italic 400 clamp(1.3rem, 2.2vw, 1.8rem) var(--font-heading);
  letter-spacing: 0.01em;
  color: #d5f6ff;
  text-shadow: 0 0 1.2rem #46e1ff80;
}

dl { display: flex; gap: 0.3rem clamp(0.8rem, 2vw, 1.8rem); margin: 0; }
dl > div { display: block; }
dt { font-size: 0.68rem; letter-spacing: 0.12em; text-transform: uppercase; color: var(--faint); }
dd { margin: 0; font: 1.1rem var(--font-heading); white-space: nowrap; }
dd small { font-style: italic; color: var(--faint); }
.weather { min-width: 5.8rem; }
.glow { min-width: 6rem; }
.rough { color: var(--amber); }

.gauge {
  display: inline-block;
  width: 2.4rem;
  margin-left: 0.5rem;
  vertical-align: middle;
  background: #1c3048;
}

.gauge span { display: block; height: 2px; background: var(--glow); }

@media (max-width: 44rem) {
  dl { display: grid; grid-template-columns: repeat(3, 1fr); width: 100%; }
}
