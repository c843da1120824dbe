.help { width: min(52rem, 100% - 1.5rem); max-width: none; }
h3, p, ul { margin: 0; }
h3 { color: var(--primary-text); font-size: 1rem; }
ul { padding-left: 1.1rem; }

.parts { display: grid; grid-template-columns: repeat(auto-fit, minmax(17rem, 1fr)); gap: 1.2rem 2.5rem; }
section { display: grid; align-content: start; gap: 0.5rem; }
.tempos { grid-column: 1 / -1; }
