.name {
  font: italic 1.1rem var(--font-heading);
  color: #ffcdde;
  overflow-wrap: anywhere;
  white-space: pre-wrap;
}
