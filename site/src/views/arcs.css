svg { display: block; max-width: none; }

.ground { stroke: var(--line); }
.above-ceiling { fill: var(--warning); opacity: 0.06; }
.ceiling { stroke: var(--warning); stroke-dasharray: 5 5; opacity: 0.6; }
.ceiling-label { fill: var(--warning); font-size: 11px; }

.unknown { color: #6d6791; }
.faulty { color: #ff4d4d; }

.arc { fill: none; stroke: currentColor; stroke-width: 2; stroke-linecap: round; opacity: 0.85; }
.arc.held { stroke-dasharray: 1 5; }
.arc.too-high { stroke-dasharray: 7 5; }
.arc.faulty { stroke-width: 3; }
.arc.selected { stroke-width: 4.5; opacity: 1; }

.start { fill: var(--page); stroke: currentColor; stroke-width: 2; }

.choice { fill: none; stroke: #cdbcff; stroke-dasharray: 3 3; }
.dragging, .dragging .landing:hover { cursor: grabbing; }

/* Chromium moves a finger's press to a nearby button, unless what it's on has a style for :hover. */
.landing:hover { cursor: grab; }
.reach { fill: currentColor; opacity: 0; }
.landings:hover .nearest .reach, .landing.selected .reach { opacity: 0.22; }
.dot { fill: currentColor; stroke: var(--page); stroke-width: 2; }
