@import "stet/look";

@palette { color: #38b6f0; gray: cool }

:root {
  --font-size: 14px;
  --space: #090d17;
  --panel: #111a2c;
  --line: #24314b;
}

body { margin: 0; background: var(--space); }

main {
  display: grid;
  grid-template: auto minmax(0, 1fr) / minmax(0, 1fr) 21rem;
  gap: 0.5rem 1rem;
  box-sizing: border-box;
  height: 100dvh;
  padding: 0.75rem 1rem;
  background: var(--space);
}

main > header { grid-column: 1 / -1; display: flex; flex-wrap: wrap; align-items: center; gap: 0 2rem; }
h1 { margin: 0; font-size: 1.35rem; }
[role=tablist] { flex: 1 1 36rem; min-width: 0; overflow-x: auto; }
[role=tab] { white-space: nowrap; }

/* The picture and its tools */
.bench { display: grid; grid-template: auto minmax(0, 1fr) auto / minmax(0, 1fr); gap: 0.5rem; margin: 0; padding: 0; }
.lesson { margin: 0; text-align: center; font-size: 1.1rem; color: #c9d4e6; }
.picture { position: relative; }
canvas { position: absolute; width: 100%; height: 100%; touch-action: none; cursor: crosshair; }
.picture .alert { position: absolute; inset: 40% 20% auto; }

.tools { display: flex; flex-wrap: wrap; justify-content: center; gap: 0.25rem; }
.tools [aria-pressed=true] { background: var(--line); box-shadow: inset 0 0 0 1px #5d7199; }
.tool-squeeze svg { color: #4cc4ff; }
.tool-loving svg { color: #3ee6a8; }
.tool-shedding svg { color: #ffa53d; }
.tool-lip svg { color: #ff7a90; }
.history { display: flex; margin-inline-start: 1rem; }
dialog { border-color: var(--line); background: var(--panel); }

/* The panel */
aside button:not(.primary), .segmented { --secondary: #1f2c47; --muted: #1f2c47; }
aside { display: flex; flex-direction: column; gap: 0.75rem; overflow-y: auto; }
aside section { display: grid; gap: 0.6rem; padding: 0.9rem 1rem; border: 1px solid var(--line); border-radius: 0.75rem; background: var(--panel); }
aside h2 { display: flex; justify-content: space-between; margin: 0; font-size: 1.05rem; }
aside p, aside dl { margin: 0; }

/* This may wrap between trials, and the buttons below it shouldn't move when it does. */
.tests [role=status] { min-height: 2lh; }

.drunk { --hue: #ffe08a; }
.at-lip { --hue: #4cd8ff; }
.stranded { --hue: #4f7dff; }
.floating { --hue: #c99bff; }
.figures { font-variant-numeric: tabular-nums; }
.bar { display: flex; height: 0.9rem; overflow: hidden; border-radius: 1rem; background: var(--line); }
.bar span { background: var(--hue); }
.figures dl { display: grid; grid-template-columns: 1fr; gap: 0.2rem; }
.figures dl div { display: flex; align-items: center; gap: 0.5rem; }
.figures dl div::before { content: ""; width: 0.65rem; height: 0.65rem; border-radius: 50%; background: var(--hue); }
.figures dd { margin: 0 0 0 auto; }

.deeds { display: grid; grid-template-columns: repeat(3, 1fr); gap: 0.4rem; }
.thrust { display: flex; align-items: center; justify-content: space-between; }
progress { width: 100%; height: 0.3rem; }
.log { grid-template-columns: minmax(0, 1fr); --background: var(--panel); --row-background: var(--panel); }
.log th, .log td { padding: 0.3rem 0.15rem; height: auto; font-size: 0.9rem; }
.tried { display: flex; align-items: center; justify-content: space-between; }
.tried .name { min-width: 0; }
.tried button { flex: none; margin-block: -0.3rem; }

/* The shelf */
.shelf { grid-template-columns: minmax(0, 1fr); }
.shelf header { display: flex; align-items: center; justify-content: space-between; min-height: 2rem; }
.shelf ol { margin: 0 -0.4rem; padding: 0; list-style: none; }
.shelf li { display: grid; grid-template-columns: minmax(0, 1fr) auto; align-items: center; gap: 0 0.25rem; padding: 0.25rem 0; border-top: 1px solid var(--line); }
.choice { display: grid; grid-template-columns: auto minmax(0, 1fr); align-items: center; gap: 0 0.6rem; min-width: 0; padding: 0.3rem 0.4rem; border-radius: 0.5rem; text-align: start; }
.choice, .sketch { grid-row: span 2; }
.choice:hover { background: #18233a; }
.choice[aria-current=true] { background: var(--line); box-shadow: inset 0 0 0 1px #5d7199; }
.choice .name { align-self: end; font-weight: 600; }
.choice .score { align-self: start; color: #c9d4e6; }
.choice .sketch { width: 5rem; height: auto; border-radius: 0.3rem; background: var(--space); }
.sketch circle { fill: none; stroke: #ff7a90; stroke-width: 3; }
.coat-bare { fill: #c9d4e6; }
.coat-loving { fill: #3ee6a8; }
.coat-shedding { fill: #ffa53d; }

/* A name is shown just as it was typed, however wide that is. */
.name, .lesson, dialog h2, dialog p { white-space: pre-wrap; overflow-wrap: anywhere; }

@media (max-width: 860px) {
  main { grid-template: none / minmax(0, 1fr); height: auto; padding: 0.5rem; }
  .bench { grid-template-rows: none; }
  .lesson { min-height: 3em; font-size: 1rem; }
  .picture { aspect-ratio: 144 / 90; max-height: 90dvh; width: 100%; }
}
