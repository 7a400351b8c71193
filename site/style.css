@import "stet/look";

@palette { color: #ffc94d; gray: cool }

/* It's always night here, so the page is dark whatever the device prefers. */
:root {
  --radius: 10px;
  --night: #0d1326;
  --panel: #161e38;
  --raised: #222c4d;
  --line: #303c63;
  --ink: #10162b;
  --paper: #fbf3df;
  --dim: #a3aed0;
  --sign: #ffc94d;
  --good: #7be3a4;
  --bad: #ff8585;
  --font-letters: ui-monospace, "SF Mono", Menlo, Consolas, "DejaVu Sans Mono", monospace;

  --background: var(--night);
  --card: var(--panel);
  --popover: var(--panel);
  --secondary: var(--raised);
  --accent: var(--raised);
  --muted: var(--raised);
  --muted-foreground: var(--dim);
  --border: var(--line);
}

/* Each traveler has one color, for their coat, their route and their row. */
.who-0 { --who: #5cc8ff }
.who-1 { --who: #ffa45c }
.who-2 { --who: #c9a2ff }
.who-3 { --who: #4fe0cd }
.who-4 { --who: #ff9bd2 }
.who-5 { --who: #d5e65c }
.who-6 { --who: #e8e4f5 }

.hall {
  display: grid;
  grid-template-columns: minmax(0, 1fr) 31rem;
  gap: 1.5rem;
  max-width: 90rem;
  margin: 0 auto;
  padding: 0.5rem 1.5rem;
}

.desk { display: flex; flex-direction: column; gap: 0.75rem; padding-block: 0.75rem }

#terminal { outline: none }

@media (width < 60rem) {
  .hall { grid-template-columns: minmax(0, 1fr); gap: 0; max-width: 38rem; padding: 0 0.4rem }
  .desk { gap: 0.4rem; padding-top: 0 }
}
