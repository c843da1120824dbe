.transport { display: flex; flex-wrap: wrap; align-items: center; gap: 0.4rem 0.8rem; }
.play { width: 2.5rem; height: 2.5rem; border-radius: 50%; }
.steps { display: flex; }

.position { min-width: 7.2rem; margin: 0; font-weight: 600; font-variant-numeric: tabular-nums; }

.speed { display: flex; align-items: center; gap: 0.5rem; color: var(--muted-foreground); }
.speed input { width: 7rem; }
.speed span { min-width: 2.6rem; font-variant-numeric: tabular-nums; }
