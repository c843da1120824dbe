.timeline {
  overflow: auto hidden;
  border-radius: 10px;
  background: var(--page);
  scrollbar-color: var(--line) transparent;
  scrollbar-width: thin;
  user-select: none;
}

.reel { position: relative; min-width: 100%; padding-bottom: 4px; }
.throws { display: flex; height: 40px; }

.throw {
  display: grid;
  flex: none;
  place-content: center;
  gap: 0;
  padding: 0;
  border-radius: 8px;
  line-height: 1.1;
  text-align: center;
  outline-offset: -2px;
}

.throw b { font-size: 1.25rem; }
.throw small { color: var(--muted-foreground); font-size: 0.7rem; }
.throw:hover { background: var(--raised); }
.throw.too-high { color: var(--warning); }
.throw.faulty { background: var(--destructive-soft); color: var(--destructive); }
.throw[aria-pressed="true"] { background: var(--raised); box-shadow: inset 0 0 0 2px var(--ring); }

.playhead {
  position: absolute;
  top: 0;
  bottom: 44px;
  left: -1px;
  width: 2px;
  background: #fff;
  opacity: 0.7;
  pointer-events: none;
}
