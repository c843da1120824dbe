.ruler {
  display: flex;
  align-items: center;
  height: 22px;
  background: #221d40;
  color: var(--muted-foreground);
  font-size: 0.75rem;
  cursor: col-resize;
  touch-action: pan-y;
}

.ruler span { flex: none; text-align: center; }

.loop-band {
  position: absolute;
  inset-block: 0;
  border-inline: 1px solid var(--loop);
  background: linear-gradient(rgb(110 231 168 / 0.3) 22px, rgb(110 231 168 / 0.07) 22px);
  pointer-events: none;
}
