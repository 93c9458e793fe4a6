h4 { margin: 0; font: 1rem var(--font-heading); }
small { margin-left: 0.3rem; font: 0.75rem var(--font-sans); color: var(--faint); }
.danger { margin-top: 1.4rem; }

.trends, .sightings {
  display: grid;
  grid-template-columns: repeat(auto-fit, minmax(15rem, 1fr));
  gap: 0.7rem 1.6rem;
}

figure { margin: 0; }
figcaption { margin-bottom: 0.5rem; font: 1rem var(--font-heading); color: inherit; }
figure svg { width: 100%; overflow: visible; }
polygon { fill: #46e1ff1a; }
polyline { fill: none; stroke: var(--glow); stroke-width: 2; stroke-linejoin: round; }

.sightings { margin: 0; padding: 0; list-style: none; }
li { position: relative; margin: 0; padding-left: 1.2rem; color: var(--faint); }
li p { margin: 0; font-size: 0.8rem; line-height: 1.35; }

li::before {
  content: "";
  position: absolute;
  inset: 0.35rem auto auto 0;
  padding: 0.2rem;
  border: 1px solid #4a6078;
  border-radius: 50%;
}

.seen h4 { color: #d5f6ff; }
.seen::before { border-color: #c8fff5; background: #c8fff5; box-shadow: 0 0 8px 2px #46e1ff; }
