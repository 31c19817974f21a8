@import "stet/look";

@palette { color: #d8432f; gray: warm }

:root {
  --ink: #1d3349;
  --paper: #fdf6e7;
  --card-paper: #fffdf8;
  --edge: #e6d8b8;
  --sunny: #ffd93b;
  --launch-height: 46px;
  --launch-inset: 10px; /* On a phone, the launch button floats this far above the window's bottom. */
  --radius: 10px;
  --font-size: 15px;
  --font-sans: ui-rounded, "Trebuchet MS", system-ui, sans-serif;
  --font-heading: var(--font-sans);
}

html, body { background: var(--paper) }

/* The frame */

.page {
  display: grid;
  gap: 12px;
  max-width: 1400px;
  margin: 0 auto;
  padding: 14px 20px 20px;
  color: var(--ink);
  background: var(--paper);
}

.page > header { min-width: 0; display: flex; flex-wrap: wrap; gap: 8px 24px; align-items: center; justify-content: space-between }
h1 { margin: 0; font-size: 1.7rem; font-weight: 800; letter-spacing: -0.02em; line-height: 1.1 }
h2 { margin: 0; font-size: 1rem; font-weight: 700 }
hgroup p { margin: 2px 0 0; font-size: 0.88rem }

.layout { display: grid; grid-template-columns: minmax(0, 1fr) 320px; gap: 16px; align-items: start; margin: 0; padding: 0 }
.scene, .side-panel, .findings { display: grid; grid-template-columns: minmax(0, 1fr); gap: 10px }

/* The picture stays in view beside a long list of tries. */
.scene { position: sticky; top: 10px; z-index: 1 }

.card { display: grid; gap: 6px; padding: 10px 14px; border: 1.5px solid var(--edge); border-radius: 14px; background: var(--card-paper); box-shadow: none }
.card p { margin: 0; font-size: 0.88rem }

canvas { display: block }
.stage { width: 100%; height: clamp(300px, 100dvh - 230px, 640px); border-radius: 16px; box-shadow: 0 0 0 2px var(--ink) }

.framed { position: relative }
.heading { display: flex; gap: 8px; align-items: baseline; justify-content: space-between }
.heading small { white-space: nowrap }

/* The beaches and their pegs */

[role="tablist"] { gap: 6px; max-width: 100%; padding: 2px; border: 0; box-shadow: none }
[role="tab"] { display: grid; gap: 3px; justify-items: center; height: auto; padding: 6px 12px 7px; border: 1.5px solid var(--edge); border-radius: 12px; color: var(--ink); background: var(--card-paper); box-shadow: none; font-size: 0.88rem; font-weight: 700 }
[role="tab"][aria-selected="true"] { border-color: var(--ink); color: #fff; background: var(--ink) }

.pegs { display: flex; gap: 3px }
.peg { flex: none; width: 26px; height: 11px; fill: none; stroke: #a3a9ad; stroke-width: 1; stroke-linejoin: round }
.peg.won { fill: var(--sunny); stroke: #a87400 }

.goals ul { display: grid; gap: 2px; margin: 0; padding: 0; list-style: none; font-size: 0.85rem }
.goals li { position: relative; display: flex; gap: 8px; align-items: baseline; margin: 0 }
.goals li.won { color: #17703c }
.goals > p { color: var(--muted-foreground); font-size: 0.82rem }
.goals .link { font-size: 0.82rem }

/* The tries. The panel is narrow, so each row's cells wrap on to a second line. */

/* The table has an --edge of its own, so the page's goes by another name here. */
.tries { --rule: var(--edge) }
.tries div { border: 0; border-radius: 0; background: none; box-shadow: none }
.tries table, .tries tbody { display: block; min-width: 0 }
.tries thead { position: absolute; width: 1px; height: 1px; overflow: hidden; clip-path: inset(50%) }
.tries tbody tr { display: flex; flex-wrap: wrap; gap: 1px 8px; align-items: center; padding: 7px 2px 5px; border-top: 1px solid var(--rule); background: none }
.tries tbody tr::after { content: ""; flex-basis: 100% }
.tries td { display: flex; gap: 4px; align-items: center; height: auto; padding: 0; border: 0; color: var(--ink); background: none; box-shadow: none; font-size: 0.85rem; white-space: nowrap }
.tries .try-distance { font-size: 0.95rem; font-weight: 800; font-variant-numeric: tabular-nums }
.tries .try-buttons { margin-left: auto }
.tries .try-headline { order: 1; margin-right: auto; white-space: normal }
.tries .try-pegs { order: 1; gap: 10px; color: #17703c }
.try-pegs span { display: flex; gap: 4px; align-items: center }
.tries button { padding-inline: 7px; font-size: 0.8rem }
.tries [aria-pressed="true"] { background: var(--sunny); box-shadow: inset 0 0 0 1.5px var(--ink) }

/* The list of changes. It's `as-text` in a result, and `as-buttons` in the workshop. */

.changes ul { display: flex; flex-wrap: wrap; gap: 3px; margin: 4px 0 0; padding: 0; list-style: none }
.changes li { display: flex; margin: 0; font-size: 0.8rem; line-height: 1.35 }

.changes.as-text h2 { font-size: 0.88rem; font-weight: 400 }
.changes.as-text li { padding: 1px 6px; border-radius: 6px; background: #f4ead0 }

.changes .heading { flex-wrap: wrap; row-gap: 0 }
.changes small { font-size: 0.75rem }
.changes button { min-height: 0; padding: 1px 5px; border: 1px solid #a87400; border-radius: 6px; background: #fff6cf; box-shadow: 0 1px 0 #a87400; font-size: 0.75rem; line-height: 1.25; cursor: pointer }
.changes button:active { background: var(--sunny); box-shadow: none }
@media (hover: hover) { .changes button:hover { background: var(--sunny) } }

/* Only a long list has to be packed tight to stay in view. */
@media (min-width: 861px) {
  .changes.as-buttons ul:not(:has(> :nth-child(9))) { gap: 5px }
  .changes.as-buttons ul:not(:has(> :nth-child(9))) button { min-height: 28px; padding-inline: 8px; font-size: 0.8rem }
}

/* The workshop */

#bench { touch-action: none }
#bench.can-grip { cursor: grab }
.carried { position: fixed; z-index: 2; translate: -50% -50%; pointer-events: none; filter: drop-shadow(0 4px 3px #0004) }
.carried .item-icon { width: 110px; height: 80px }

.tools { position: absolute; top: 10px; left: 10px; display: flex; flex-wrap: wrap; gap: 6px; pointer-events: none }
.tools button { background: var(--card-paper); opacity: 1; pointer-events: auto }
.tools button:disabled { color: #9aa3ab }

.basket {
  display: grid;
  grid-template-columns: repeat(12, minmax(0, 1fr));
  gap: 5px;
  padding: 18px 10px 12px;
  border: 2px solid var(--ink);
  border-radius: 10px 10px 26px 26px;
  background:
    repeating-linear-gradient(115deg, #b9803f 0 7px, #d7a562 7px 14px) top / 100% 10px no-repeat,
    repeating-conic-gradient(#dcae6c 0 25%, #c9954f 0 50%) 0 0 / 36px 14px;
}

.basket button {
  display: grid;
  align-content: start;
  justify-items: center;
  gap: 2px;
  padding: 6px 0;
  border-radius: 10px;
  background: var(--card-paper);
  box-shadow: 0 2px 0 #8c5f2a;
  font-size: 0.72rem;
  line-height: 1.15;
  text-align: center;
  white-space: normal;
  cursor: grab;
  user-select: none;
}

/* A swipe on a thing that's aboard still scrolls the page, since as a drag it would take that thing off. */
.basket button:not(.aboard) { touch-action: none }
.basket button.aboard { background: #ecd3a4; box-shadow: inset 0 2px 3px #8c5f2a88; cursor: pointer }
.basket button.aboard canvas { opacity: 0.3; filter: grayscale(1) }
.basket button[aria-pressed="true"] { background: var(--sunny) }
.item-icon { width: 54px; height: 42px }

@media (max-width: 1180px) {
  .basket { grid-template-columns: repeat(6, minmax(0, 1fr)) }
}

#bath { width: 100%; aspect-ratio: 3 / 1; max-height: 160px; border-radius: 8px }
.bath .bad { color: #c2321f; font-weight: 700 }

.item-settings { min-height: 204px; align-content: start; outline: none }
.placing { display: grid; gap: 6px }
.placing button { justify-self: start }

.slider { display: grid; grid-template-columns: 5.6em minmax(0, 1fr) 2.6em; gap: 8px; align-items: center }
.slider output { font-variant-numeric: tabular-nums; text-align: right }

/* The replay */

.launch { min-height: var(--launch-height); border: 2px solid var(--ink); border-radius: 14px; font-size: 1.1rem; font-weight: 700 }

#sea { height: clamp(280px, 100dvh - 380px, 620px) }
.overlay { position: absolute; inset: auto 10px 10px; display: flex; gap: 6px; justify-content: space-between; pointer-events: none }
.overlay p, .lead { margin: 0; padding: 3px 11px; border-radius: 20px; color: #fff; background: #12283cb0; font-size: 0.9rem; font-weight: 700; font-variant-numeric: tabular-nums }
.lead { position: absolute; top: 10px; right: 10px; color: var(--ink); background: #ffffffc8 }
.overlay .riding, .overlay .enough { color: var(--ink); background: var(--sunny) }

.transport, .gauge { display: grid; grid-template-columns: 262px minmax(0, 1fr); align-items: center }
.transport .buttons { display: flex; gap: 6px; align-items: center }
.transport [aria-pressed="true"] { background: var(--sunny) }
.clock { font-variant-numeric: tabular-nums }

.charts { display: grid; gap: 6px; margin-top: -6px }
.gauge canvas { width: 100%; height: 66px; border-radius: 8px; background: var(--card-paper); box-shadow: 0 0 0 1.5px var(--edge); cursor: col-resize; touch-action: pan-y }
.readings { display: grid; grid-template-columns: 78px minmax(0, 1fr); align-items: center; padding-right: 12px }
.readings h2 { font-size: 0.95rem }
.readings ul { margin: 0; padding: 0; list-style: none; font-size: 0.82rem }
.readings li { display: flex; gap: 5px; align-items: center; margin: 0; white-space: nowrap }
.readings i { flex: none; width: 9px; height: 9px; border-radius: 50% }
.readings b { margin-left: auto; font-variant-numeric: tabular-nums; font-weight: 600 }
.key { margin: 0; font-size: 0.78rem; text-align: right }
.key small { margin-right: 8px; font-size: inherit }
.key span { padding: 0 6px; border-radius: 4px; background: #fff1b3 }
.key span + span { background: #ffd9d2 }

.result { grid-template-rows: auto 1fr auto; min-height: 232px }
.verdict { display: grid; align-content: start; gap: 4px }
.news { display: flex; gap: 6px }
.news span { margin-bottom: 4px; padding: 2px 10px; border: 1.5px solid var(--ink); border-radius: 20px; background: var(--sunny); font-size: 0.85rem; font-weight: 700; animation: pop 0.4s ease-out }

@keyframes pop { from { scale: 0.3 } 70% { scale: 1.15 } }

.card .margin { margin-top: 2px; padding-top: 6px; border-top: 1.5px solid var(--edge); font-weight: 700 }
.card .distance { font-size: 2.8rem; font-weight: 800; font-variant-numeric: tabular-nums; line-height: 1 }

/* The notices. They keep clear of the launch button, which is at the top right or along the bottom. */

.toast > span { overflow-wrap: anywhere }

/* With two buttons, they go below the words, which a long link would otherwise make too tall. */
.toast:has(> button ~ button) { flex-wrap: wrap; row-gap: 2px; justify-content: end }
.toast:has(> button ~ button) > span { flex-basis: 100% }

@media (max-width: 860px), (max-height: 600px) {
  .toasts { --toasts-inset: 4px auto auto 12px; width: min(100% - 24px, 480px) }
}

/* A phone, or any narrow window. There's one column, in the order that things are needed. */

@media (max-width: 860px) {
  .page { grid-template-columns: minmax(0, 1fr); padding: 12px }
  h1 { font-size: 1.45rem }

  [role="tablist"] { display: grid; grid-template-columns: repeat(5, auto); gap: 4px; width: 100% }
  [role="tab"] { align-content: space-between; padding: 5px 3px 6px; font-size: 0.68rem; line-height: 1.15; white-space: normal }
  .pegs { gap: 1px }
  .pegs .peg { width: min(19px, 4.5vw) }

  .layout { grid-template-columns: minmax(0, 1fr); gap: 10px }
  .scene, .side-panel { display: contents }
  .framed, .transport, .basket, .item-settings, .result { order: -1 }
  .launch { position: sticky; z-index: 1; bottom: var(--launch-inset); order: 1; box-shadow: 0 4px 14px #0004 }
  .item-settings, .result { min-height: 0 }

  /* Stet's own notice goes just above the launch button. */
  #notices { bottom: calc(var(--launch-inset) + var(--launch-height) + 12px) }

  /* The look makes room for that notice at the page's end, which would lift the button into it. */
  body { padding-bottom: 0 }

  .stage, #sea { height: auto; aspect-ratio: 5 / 4; max-height: 70dvh }

  /* The picture is too small to spare its sky, so these buttons go below it. */
  .tools { position: static; margin-top: 8px }
  .tools button { box-shadow: inset 0 0 0 1.5px var(--edge) }

  /* Each change is big enough for a finger. */
  .changes.as-buttons ul { gap: 7px 6px }
  .changes button { min-height: 36px; padding-inline: 10px; font-size: 0.85rem }

  .overlay { inset: auto 6px 6px }
  .lead { top: 6px; right: 6px }
  .overlay p, .lead { padding: 2px 8px; font-size: 0.7rem }

  .basket { gap: 4px; padding-inline: 6px }
  .basket button { font-size: 0.62rem }
  .basket .item-icon { width: 44px; height: 32px }

  .transport, .gauge { grid-template-columns: minmax(0, 1fr); gap: 4px }
  .charts { margin-top: 0 }
  .readings { padding: 0 }
}
