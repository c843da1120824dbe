.looping { display: flex; flex-wrap: wrap; align-items: center; gap: 0.4rem 0.7rem; margin-left: auto; }
p { margin: 0; }
.loop-note { color: var(--loop); font-weight: 600; }
.loop-note.risky { color: var(--warning); }
.loop-hint { color: var(--muted-foreground); }

/* On a laptop the words take two lines beside the button, since a row of their own costs height. */
@media (min-width: 1200px) and (max-height: 799px) {
  .looping { flex: 1 1 20rem; flex-wrap: nowrap; justify-content: end; }
  .looping button { flex: none; }
  p { line-height: 1.2; text-align: right; }
}

@media (max-width: 1100px) {
  .loop-hint { display: none; }
}

@media (max-width: 680px) {
  .looping { margin-left: 0; }
}
