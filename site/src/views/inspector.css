.inspector {
  display: flex;
  flex-wrap: wrap;
  align-items: center;
  justify-content: space-between;
  gap: 0.5rem 2rem;
  min-height: 4.5rem;
  padding-inline: 0.3rem;
}

.hint { max-width: none; margin: 0; color: var(--muted-foreground); }
.hint b { color: var(--foreground); }

.controls { display: flex; flex-wrap: wrap; align-items: center; gap: 0.4rem; }
.controls > b { margin-right: 0.3rem; }

.stepper { display: flex; align-items: center; border-radius: 8px; background: var(--raised); }
.stepper span { min-width: 2.2rem; font-variant-numeric: tabular-nums; text-align: center; }

.tempo { gap: 0.4rem; padding-left: 0.6rem; }
.tempo label { display: flex; align-items: center; gap: 0.4rem; color: var(--muted-foreground); }
.tempo .slider { width: 6rem; height: 1.7rem; min-height: 0; margin: 0; }
.tempo > input { width: 2.8rem; height: 1.7rem; min-height: 0; padding: 0; text-align: center; }

/* The controls have two rows kept for them, or else stay on one, so that picking a number doesn't
   move the timeline from under the pointer. */
@container (min-width: 60rem) {
  .inspector { column-gap: 0.8rem; min-height: 2.5rem; }
  .inspector, .controls { flex-wrap: nowrap; }
  .controls:first-child { min-width: 0; }
  .controls:last-child, .controls > :not(.clip-name) { flex: none; }
  .clip-name { overflow: hidden; text-overflow: ellipsis; white-space: nowrap; }
}

@media (max-width: 680px) {
  .clip-name, .beat-name { flex-basis: 100%; }
}
