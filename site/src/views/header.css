header { grid-area: header; display: flex; flex-wrap: wrap; align-items: center; gap: 0.4rem 0.7rem; }
header > svg { width: 1.7rem; margin-left: 0.4rem; }
circle { fill: currentColor; }
h1 { flex: 1; margin: 0; font-size: 1.2rem; white-space: nowrap; }

.balls { display: flex; align-items: center; gap: 0.5rem; color: var(--muted-foreground); }
.tools { display: flex; margin-left: auto; }

/* This keeps it to one row on a phone that's on its side. */
@media (680px < width <= 780px) {
  header { column-gap: 0.4rem; }
  h1 { font-size: 1.05rem; }
}

@media (max-width: 680px) {
  h1 { flex-basis: calc(100% - 6rem); }
  header { column-gap: 0.3rem; }
  .balls { gap: 0.3rem; }
  .balls button { min-width: 0; padding-inline: 0.45rem; }
}
