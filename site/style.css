@import "stet/look";

@palette { color: #9d7bff }

:root {
  --font-size: 14px;
  --panel-radius: 14px;
  --page: #110e22;
  --panel: #1b1733;
  --raised: #29234a;
  --line: #38315f;
  --loop: #6ee7a8;
  --on-ball: #1a1230;
}

html, body { background: var(--page); color-scheme: dark; }

/* The look's grays give way to the purples of the bedroom. */
.app {
  --background: var(--page);
  --card: var(--panel);
  --popover: var(--raised);
  --muted: var(--raised);
  --secondary: var(--raised);
  --accent: var(--line);
  --border: var(--line);
  --muted-foreground: #aca5cf;
}

/* Each ball has the same color on the stage and on the timeline. */
.ball-0 { color: #ff8ac2; }
.ball-1 { color: #ffd25e; }
.ball-2 { color: #4fdcd0; }
.ball-3 { color: #8db4ff; }
.ball-4 { color: #b4ea6b; }
.ball-5 { color: #e59cff; }
.ball-6 { color: #ffa564; }

.app {
  display: grid;
  grid-template:
    "header header header" auto
    "shelf stage side" minmax(18rem, 1fr)
    "desk desk desk" auto
    / 15.5rem minmax(0, 1fr) 21rem;
  gap: 0.6rem;
  height: 100dvh;
  padding: 0.6rem 0.8rem 0.8rem;
  background: var(--page);
}

.panel, .desk { padding: 0.8rem; border-radius: var(--panel-radius); background: var(--panel); }
.panel h2 { margin: 0; font-size: 1rem; }
.desk { grid-area: desk; display: grid; grid-template-columns: minmax(0, 1fr); gap: 0.5rem; container-type: inline-size; }

.side { grid-area: side; display: grid; grid-template-rows: minmax(0, 1fr) auto; gap: 0.6rem; min-height: 0; }

.reports {
  display: grid;
  align-content: start;
  gap: 0.9rem;
  overflow-y: auto;
  outline: none;
  scrollbar-color: var(--line) transparent;
  scrollbar-width: thin;
}

.report { display: grid; grid-template-columns: 1.3rem minmax(0, 1fr); gap: 0.2rem 0.5rem; }
.report > svg { width: 1.25rem; height: 1.25rem; }
.report > :not(svg) { grid-column: 2; }
.report p { margin: 0; color: var(--muted-foreground); line-height: 1.35; }
.report.good > svg { color: var(--success); }
.report.risky > :is(svg, h2) { color: var(--warning); }
.report.bad > :is(svg, h2) { color: var(--destructive); }
.fixes { display: flex; flex-wrap: wrap; gap: 0.35rem; margin-top: 0.2rem; }
.fixes button { max-width: 100%; height: auto; white-space: normal; }

/* A laptop has no room for the reports above the desk, so they go on down beside it.
   timeline.stet has the same query, to know how wide the timeline is. */
@media (min-width: 1200px) and (max-height: 799px) {
  .app {
    grid-template-areas: "header header header" "shelf stage side" "desk desk side";
    grid-template-rows: auto minmax(10.5rem, 1fr) auto;
    padding-block: 0.4rem 0.5rem;
  }

  .desk { gap: 0.35rem; padding-block: 0.45rem 0.3rem; }
  .report > .fixes { grid-column: 1 / -1; }
}

@media (max-width: 1000px) {
  .app {
    grid-template:
      "header header" auto
      "stage side" minmax(22rem, auto)
      "desk desk" auto
      "shelf shelf" auto
      / minmax(0, 1fr) 20rem;
    height: auto;
  }
}

@media (max-width: 680px) {
  .app {
    grid-template: "header" auto "stage" 22rem "desk" auto "shelf" auto "side" auto / minmax(0, 1fr);
    padding-inline: 0.5rem;
  }
}
