.room { display: grid; gap: 0.1rem; padding-block: 0.6rem; }

.room > label {
  display: grid;
  grid-template-columns: 5.2rem minmax(0, 1fr) 4.6rem;
  align-items: center;
  gap: 0.5rem;
}

.room > label > * { grid-area: auto; margin-block: 0; }
.room input[type="range"] { height: 1.7rem; min-height: 0; }
.room > label span { font-variant-numeric: tabular-nums; text-align: right; white-space: nowrap; }

footer { display: flex; align-items: center; justify-content: space-between; margin-top: 0.3rem; }
.limit { margin: 0; color: var(--muted-foreground); }
.limit b { color: var(--foreground); }
