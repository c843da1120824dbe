.looping { display: flex; flex-wrap: wrap; align-items: center; gap: 0.4rem 0.7rem; margin-left: auto; }
p { margin: 0; }
.loop-note { color: var(--loop); font-weight: 600; }
.loop-hint { color: var(--muted-foreground); }

@media (max-width: 1100px) {
  .loop-hint { display: none; }
}

@media (max-width: 680px) {
  .looping { margin-left: 0; }
}
