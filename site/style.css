@import "stet/look";

@palette { color: #d9a441; gray: warm }

:root {
  --serif: "Iowan Old Style", "Palatino Linotype", Palatino, Georgia, "Liberation Serif", serif;
  --font-sans: "Gill Sans", "Gill Sans MT", Seravek, "Segoe UI", "Liberation Sans", sans-serif;
  --font-heading: var(--serif);
  --walnut: #22140e;
  --brass: #d9ac5c;
  --paper: #f5ecd7;
  --ink: #33261c;
  --diary-width: 23.5rem;
}

.carriage {
  display: grid;
  grid-template: "pane side" minmax(0, 1fr) "under under" auto "bar bar" auto / minmax(0, 1fr) auto;
  height: 100dvh;
  background: var(--walnut);
}

/* This holds the plate, the diary and the offers to Undo, whichever of them there are. */
.lap { grid-area: under; display: flex; flex-direction: column; overflow: hidden }
.lap:has(.diary) { grid-area: side; width: var(--diary-width) }

/* The window */

.pane {
  grid-area: pane;
  position: relative;
  overflow: clip;
  cursor: grab;
  touch-action: none;
  user-select: none;
}

.pane:active { cursor: grabbing }
.pane canvas { position: absolute; inset: 0; width: 100%; height: 100% }

/* This is made afresh at each change of seat, so the new view fades in. */
.blink {
  position: absolute;
  inset: 0;
  background: var(--walnut);
  opacity: 0;
  pointer-events: none;
  animation: blink 0.5s ease-out;
}

@keyframes blink { from { opacity: 1 } }

.pane h1 {
  position: absolute;
  top: 0.6rem;
  left: 50%;
  margin: 0;
  translate: -50% 0;
  padding: 0.25rem 1.1rem;
  border-radius: 0.25rem;
  background: linear-gradient(#e8c47c, #b88c40);
  box-shadow: 0 1px 3px #0008;
  color: #2c1c0c;
  font-size: 0.8rem;
  letter-spacing: 0.22em;
  text-transform: uppercase;
  white-space: nowrap;
  pointer-events: none;
}

.carriage:has(.notice .toast) h1 { opacity: 0 }

.sit-back { position: absolute; bottom: 0.75rem; left: 0.75rem; background: #22140ed9 }

/* The bar */

.bar {
  grid-area: bar;
  display: flex;
  flex-wrap: wrap;
  align-items: center;
  justify-content: space-between;
  gap: 0.5rem 1.25rem;
  padding: 0.6rem 1rem;
  border-top: 1px solid #5c4020;
}

.bar p { margin: 0 }
.progress { display: flex; align-items: center; gap: 0.75rem; width: 19.5rem }
.next-stop { font: 1.1rem var(--serif); color: var(--paper); white-space: nowrap }
.time, .underfoot { font-size: 0.78rem; line-height: 1.25; white-space: nowrap }
.controls { display: flex; align-items: center; gap: 0.4rem }

.controls .segmented [aria-pressed="true"] { background: var(--paper); color: var(--ink) }

.milepost {
  display: grid;
  min-width: 3rem;
  padding: 0.3rem 0.4rem;
  border-radius: 0.7rem 0.7rem 0.2rem 0.2rem;
  background: #f0cc54;
  color: #201c18;
  line-height: 1.05;
  text-align: center;
}

.milepost small { color: inherit; font-size: 0.62rem; letter-spacing: 0.1em; text-transform: uppercase }
.milepost strong { font-size: 1.4rem }

/* The guide */

.guide { width: 34rem }
.guide h2 { margin: 0; font: italic 1.45rem var(--serif) }
.guide p { margin-bottom: 0.9rem }
.guide .units { display: flex; flex-wrap: wrap; align-items: center; gap: 0.3rem 0.75rem; margin-bottom: 0.9rem }

/* On a narrow screen the diary lies under the window, and the bar has a row for the controls. */

@media (width < 1000px) {
  .controls { flex: 1 0 100%; justify-content: space-between }
}

@media (width < 640px) {
  .carriage { --diary-width: 100%; grid-template: "pane" minmax(36px, 1fr) "side" fit-content(46%) "under" auto "bar" auto / 100% }
  .bar { padding-inline: 0.6rem }
  .bar .section { margin-bottom: 0 }
  .progress { width: 100% }
  .controls { gap: 0.25rem }
  .controls button { padding-inline: 0.55rem }
}

/* On a phone that's on its side, the view needs the room more than the section does. */

@media (height < 500px) and (width >= 640px) {
  .bar { flex-wrap: nowrap; padding-block: 0.25rem }
  .bar .section { display: none }
  .controls { flex: none }
}
