.track { height: 44px; }

/* The list's rows have no padding or gaps, so that each clip lies over its own beats. */
.track :global(ul) { flex-wrap: nowrap; gap: 0; margin: 0; padding: 0; }

.track :global(li) {
  position: relative;
  flex: none;
  gap: 0;
  height: 44px;
  margin: 0;
  padding: 0;
  border: 0;
  background: none;
}

/* This is the row's handle. */
.track :global(li button) {
  position: absolute;
  top: 13px;
  right: 6px;
  z-index: 1;
  width: 12px;
  min-width: 0;
  height: 18px;
  min-height: 0;
  margin: 0;
  padding: 0;
  color: #a497dd;
}

.clip { position: relative; display: flex; height: 34px; cursor: grab; }

.link-throws, .pattern {
  display: flex;
  align-items: center;
  min-width: 0;
  overflow: clip;
  white-space: nowrap;
}

.link-throws {
  flex: none;
  justify-content: center;
  background: linear-gradient(var(--line), var(--line)) center / 100% 20px no-repeat;
  color: #cfc6f5;
  font-size: 0.8rem;
}

.pattern {
  flex: 1;
  margin-right: 2px;
  padding-inline: 0.6rem 1rem;
  border-radius: 8px;
  background: #3b3073;
}

.label { position: sticky; left: 0.6rem; display: flex; align-items: baseline; gap: 0.55rem; min-width: 0; }
.pattern b { font-size: 1.05rem; }
.name { overflow: hidden; color: #cfc6f5; text-overflow: ellipsis; }

/* It hangs from the clip's edge, since a clip of one beat has no room for it inside. */
.own-tempo { position: absolute; inset: auto 2px -7px 0; display: flex; }

.own-tempo span {
  position: sticky;
  left: 0;
  padding-inline: 2px;
  border-radius: 4px;
  background: #cdbcff;
  color: var(--on-ball);
  font-size: 11px;
  font-weight: 600;
  line-height: 14px;
}

.clip:hover .pattern { background: #483b8c; }
.clip.faulty .pattern { background: #7a2440; }
.clip.selected .pattern { box-shadow: inset 0 0 0 2px #cdbcff; }
