.replaced { width: min(34rem, 100% - 1.5rem); max-width: none; }
h3, p, ul, li { margin: 0; }
h3 { flex: 1; font-size: 1rem; }
ul { padding: 0; list-style: none; }

li {
  display: flex;
  flex-wrap: wrap;
  align-items: center;
  gap: 0.4rem;
  padding-block: 0.7rem;
  border-top: 1px solid var(--line);
}

.patterns { display: flex; flex-basis: 100%; flex-wrap: wrap; gap: 0.3rem; max-width: none; }
.patterns span { padding: 0.1rem 0.5rem; border-radius: 6px; background: #3b3073; overflow-wrap: anywhere; }

@media (max-width: 1000px) {
  .opener { padding-inline: 0.5rem; }
  .opener span { display: none; }
}
