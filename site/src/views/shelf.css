.shelf { grid-area: shelf; display: flex; flex-direction: column; gap: 0.5rem; min-height: 0; }

form { display: grid; gap: 0.4rem; }
.entry { display: flex; gap: 0.4rem; }
.entry input { flex: 1; min-width: 0; }
.mistake { margin: 0; color: var(--destructive); }

ul {
  display: grid;
  grid-template-columns: repeat(auto-fill, minmax(12rem, 1fr));
  align-content: start;
  margin: 0 -0.4rem;
  padding: 0;
  overflow-y: auto;
  list-style: none;
  scrollbar-color: var(--line) transparent;
  scrollbar-width: thin;
}

li { margin: 0; }

.trick {
  display: flex;
  align-items: baseline;
  gap: 0.5rem;
  width: 100%;
  padding: 0.3rem 0.5rem;
  border-radius: 8px;
  text-align: left;
  outline-offset: -2px;
}

.trick:hover { background: var(--raised); }
.trick b { min-width: 3.2rem; color: var(--primary-text); font-size: 1.05rem; }
.trick span { flex: 1; }
.trick small { white-space: nowrap; }

/* On a phone they're one row that scrolls, which keeps the track and the checks close by. */
@media (max-width: 680px) {
  ul { display: flex; gap: 0.4rem; margin: 0; overflow-x: auto; }
  .trick { background: var(--raised); white-space: nowrap; }
  .trick b { min-width: 0; }
}
