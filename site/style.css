@import "stet/look";

@palette { color: #d8432f; gray: warm }

:root {
  --ink: #1d3349;
  --paper: #fdf6e7;
  --edge: #e6d8b8;
  --sunny: #ffd93b;
  --radius: 10px;
  --font-size: 15px;
  --font-sans: ui-rounded, "Trebuchet MS", system-ui, sans-serif;
  --font-heading: var(--font-sans);
}

html, body { background: var(--paper) }

/* The frame */

.page {
  display: grid;
  gap: 12px;
  max-width: 1400px;
  margin: 0 auto;
  padding: 14px 20px 20px;
  color: var(--ink);
  background: var(--paper);
}

.page > header { display: flex; flex-wrap: wrap; gap: 8px 24px; align-items: center; justify-content: space-between }
h1 { margin: 0; font-size: 1.7rem; font-weight: 800; letter-spacing: -0.02em; line-height: 1.1 }
h2 { margin: 0; font-size: 1rem; font-weight: 700 }
hgroup p { margin: 2px 0 0; font-size: 0.88rem }

main { display: grid; grid-template-columns: minmax(0, 1fr) 320px; gap: 16px; align-items: start }
.scene, aside { display: grid; grid-template-columns: minmax(0, 1fr); gap: 12px }

.card { display: grid; gap: 8px; padding: 12px 14px; border: 1.5px solid var(--edge); border-radius: 14px; background: #fffdf8; box-shadow: none }
.card p { margin: 0; font-size: 0.88rem }

canvas { display: block }
.stage { width: 100%; height: clamp(300px, 100dvh - 290px, 640px); border-radius: 16px; box-shadow: 0 0 0 2px var(--ink) }

/* The workshop */

.slider { display: grid; grid-template-columns: 5.6em minmax(0, 1fr) 2.6em; gap: 8px; align-items: center }
.slider output { font-variant-numeric: tabular-nums; text-align: right }

@media (max-width: 860px) {
  .page { padding: 12px }
  main { grid-template-columns: minmax(0, 1fr) }
  h1 { font-size: 1.45rem }
  .stage { height: auto; aspect-ratio: 4 / 3; max-height: 70dvh }
}
