.stage {
  grid-area: stage;
  position: relative;
  overflow: hidden;
  border-radius: var(--panel-radius);
  background: #191532;
}

svg { position: absolute; inset: 0; width: 100%; height: 100%; }

.ball { fill: currentColor; stroke: rgb(20 14 40 / 0.55); stroke-width: 0.6; }
.trail { fill: none; stroke: currentColor; stroke-width: 2.4; stroke-linecap: round; opacity: 0.3; }
.height { fill: var(--on-ball); font-size: 6.5px; font-weight: 800; text-anchor: middle; }
.bonk { fill: var(--warning); stroke: #fff; stroke-width: 1; stroke-linejoin: round; }

.ceiling-height {
  position: absolute;
  top: 0.3rem;
  right: 0.9rem;
  margin: 0;
  color: #b8aee6;
  font-size: 0.8rem;
}

.caption {
  position: absolute;
  top: 0.5rem;
  left: 0.6rem;
  margin: 0;
  padding: 0.35rem 0.9rem;
  border-radius: 1rem;
  background: #b3264b;
  color: #fff;
  font-weight: 700;
  white-space: nowrap;
}
