@import "stet/look";
@palette { color: #9cc653; gray: neutral }

:root {
  --font-size: 14px;
  --font-heading: "Iowan Old Style", "Palatino Linotype", Palatino, Georgia, serif;
  --paper: #121615;
  --rule: #ffffff1c;
  --smoke: #0c100fc4;
  --leaf: #b5d977;
  --on-leaf: #13200a;
}

body { background: var(--paper); }

main { display: grid; grid-template-columns: minmax(0, 1fr) 21rem; height: 100dvh; }

/* The moss and its tools */

.bench { position: relative; }
.stage { position: absolute; inset: 0; overflow: hidden; container-type: size; background: #1c2024; }

canvas { display: block; width: 100%; height: 100%; touch-action: none; outline: none; cursor: crosshair; }
canvas.tool-look { cursor: grab; }
canvas:focus-visible { outline: 2px solid var(--ring); outline-offset: -2px; }

/* The unit matches camera_for in world.stet. */
.label { --unit: min(100cqh / 232, 100cqw / 240); position: absolute; translate: -50% -50%; padding: 0.05em 0.55em; border-radius: 1em; font: italic max(10px, 3.4 * var(--unit)) var(--font-heading); white-space: nowrap; color: #f3efe2; background: #0c100f90; pointer-events: none; transition: opacity 0.2s; }
.label.covered { opacity: 0; }

.no-gpu { position: absolute; inset: 0; display: grid; place-items: center; }

.toolbar { position: absolute; top: 1rem; left: 1rem; display: grid; gap: 0.6rem; }
.toolbar [role="group"] { display: grid; gap: 2px; padding: 4px; border: 1px solid var(--rule); border-radius: 14px; background: var(--smoke); }
.toolbar button { flex-direction: column; gap: 3px; height: auto; padding: 0.5rem 0.65rem; border: 0; border-radius: 10px; font-size: 0.75rem; background: none; box-shadow: none; }
.toolbar button:hover { background: var(--rule); }
.toolbar button[aria-pressed="true"] { color: var(--on-leaf); background: var(--leaf); }
.toolbar svg { width: 1.25rem; height: 1.25rem; }

.hint { position: absolute; bottom: 1rem; left: 1rem; max-width: 14rem; margin: 0; color: #d8ded6; text-shadow: 0 1px 4px black; pointer-events: none; }

.portrait { position: absolute; top: 1rem; right: 1rem; width: 15.5rem; padding: 0.5rem 0.9rem 0.9rem; border: 1px solid var(--rule); border-radius: 14px; background: var(--smoke); }
.portrait.low { top: auto; bottom: 5rem; }
.portrait header { display: flex; align-items: center; justify-content: space-between; }
.portrait h2 { margin: 0; font: 1.2rem var(--font-heading); }
.portrait dl { display: grid; gap: 0; margin: 0.4rem 0; }
.portrait dl div { display: flex; justify-content: space-between; }
.portrait dt { font-size: inherit; color: var(--muted-foreground); }
.portrait dd { margin: 0; font-variant-numeric: tabular-nums; }
.doing { margin: 0; color: var(--leaf); }
.units { display: flex; justify-content: space-between; }
.units i { width: 7px; height: 7px; border-radius: 50%; background: var(--rule); }
.units .held { background: #dcd44a; }
.waking { margin: 0.5rem 0 0; font-size: 0.75rem; font-variant-numeric: tabular-nums; }

.help p, .help dl { margin-block: 0.75rem; }
.help h2 { outline: none; }
.help h2 + p { color: inherit; }

/* The notebook */

aside { display: flex; flex-direction: column; gap: 0.9rem; padding: 1.1rem 1.25rem; overflow-y: auto; border-left: 1px solid var(--rule); background: var(--paper); }
aside h1 { font-size: 1.65rem; font-weight: 500; }
aside p { margin: 0.3rem 0 0; color: var(--muted-foreground); }
aside section { padding-top: 0.8rem; border-top: 1px solid var(--rule); }
aside h2 { margin: 0 0 0.5rem; font-size: 1.05rem; font-weight: 500; }

.habits { display: flex; flex-wrap: wrap; gap: 0.3rem; }
.habits button { flex: 1 0 auto; min-width: 26%; height: 1.9rem; min-height: 0; padding: 0 0.5rem; }
.habits button[aria-pressed="true"] { color: var(--on-leaf); background: var(--leaf); }
.habit-note { min-height: 3em; }

.numbers { display: grid; grid-template-columns: repeat(4, 1fr); gap: 0; margin: 0 0 0.6rem; }
.numbers dt { font-size: 0.8rem; color: var(--muted-foreground); }
.numbers dd { margin: 0; font-size: 1.15rem; font-variant-numeric: tabular-nums; }

.delays { display: block; width: 100%; height: 3.25rem; }
.scale { display: flex; justify-content: space-between; font-size: 0.8rem; }

h2 + .scale { margin: -0.4rem 0 0.3rem; }

.crevice { display: grid; grid-template-columns: 5.6rem 0.9rem 1fr 2.6rem; align-items: center; gap: 0.25rem; width: 100%; padding: 0.12rem 0; text-align: start; }
.crevice:hover span, .crevice[aria-expanded="true"] span { color: var(--leaf); }
.crevice > span { white-space: nowrap; }
.sheltered svg { display: block; width: 0.9rem; height: 0.9rem; color: #7fe9ff; }
.history line { stroke: white; stroke-width: 2px; vector-effect: non-scaling-stroke; }
.history { grid-column: 3; overflow: visible; width: 100%; height: 1.35rem; opacity: 0.88; background: #ffffff0a; shape-rendering: crispEdges; }
.crevice b { font-weight: 400; font-variant-numeric: tabular-nums; text-align: end; }

#sheet { padding: 0.4rem 0.75rem 0.7rem; margin-inline: -0.75rem; border: 1px solid var(--rule); border-radius: 14px; background: #ffffff08; scroll-margin-bottom: 3.5rem; font-variant-numeric: tabular-nums; }
#sheet header { display: flex; align-items: center; justify-content: space-between; }
#sheet h2 { margin: 0; font-size: 1.2rem; outline: none; }
#sheet h3 { margin: 0.6rem 0 0.1rem; padding-top: 0.5rem; border-top: 1px solid var(--rule); font-size: 0.95rem; font-weight: 500; }
#sheet [role="timer"] { color: var(--leaf); }
.timers { display: grid; grid-template-columns: repeat(3, minmax(0, 1fr)); gap: 0.4rem; margin-top: 0.4rem; }
.timers label { gap: 0.1rem; font-size: 0.8rem; }
.timers select { width: 100%; height: 1.9rem; min-height: 0; padding-block: 0; }
#sheet p { font-size: 0.8rem; }
.lines, .lines :is(table, thead, tr, th, td) { background: none; }
.lines :is(th, td) { height: auto; padding: 0.15rem 0 0.15rem 0.3rem; border: 0; font-size: 0.8rem; }
.lines :is(th, td):first-child { padding-left: 0; }
.lines th { font-size: 0.75rem; }
.blotting { display: flex; align-items: center; justify-content: space-between; gap: 0.5rem; margin-block: 0.1rem -0.35rem; }
.blotting button { flex: none; height: 1.9rem; min-height: 0; }
#sheet .spell { margin: 0; }

aside footer { display: flex; align-items: center; justify-content: space-between; margin-top: auto; color: var(--muted-foreground); }

@media (max-width: 760px) {
  main { display: block; height: auto; }
  .stage { position: relative; height: min(104vw, 72dvh); }
  .toolbar { position: static; grid-template-columns: 3fr 4fr; padding: 0.6rem; background: var(--paper); }
  .toolbar [role="group"] { grid-auto-flow: column; }
  .toolbar button { padding-inline: 0; }
  .hint { position: static; max-width: none; padding: 0 1.25rem; background: var(--paper); }
  .portrait { position: static; width: auto; margin: 0.75rem 1.25rem 0; }
  aside { border: 0; }
  .crevice { grid-template-columns: 6.2rem 0.9rem 1fr 2.6rem; }
}

/* While a sheet is open on a phone, the moss stays at the top, and the rest scrolls under it.
   --moss is the picture's height, and --pinned is that of all that stays. */
@media (max-width: 760px) {
  main:has(#sheet) {
    --moss: min(104vw, 42dvh);
    --pinned: var(--moss);

    & aside * { scroll-margin-top: var(--pinned); }
    & .bench { display: contents; }
    & .stage { position: sticky; top: 0; z-index: 5; height: var(--moss); }

    /* The card is then one line, along the top or the bottom of the picture. */
    & .portrait {
      --height: 2rem;
      position: fixed; inset: 0.25rem 0.5rem auto; z-index: 6; max-width: 24rem; height: var(--height); margin: 0 auto;
      display: flex; align-items: center; gap: 0.75rem; padding: 0 0 0 0.75rem; font-size: 0.85rem; white-space: nowrap;

      &.low { top: calc(var(--moss) - var(--height) - 0.25rem); }
      & :is(h2, dl div + div, .units, .waking) { display: none; }
      & header { order: 1; }
      & header button { height: var(--height); min-height: 0; }
      & dl div { gap: 0.3rem; }
      & .doing { flex: 1; }
    }

    /* On a screen that's tall enough, the toolbar stays too, and the moss leaves room for it and all
       of the sheet. Their heights were measured, at 5.3rem and 19.7rem, and the sheet gets a margin.
       layout.tests fails if the sheet no longer fits. */
    @media (min-height: 640px) {
      --toolbar-room: 5.4rem;
      --sheet-room: 20.6rem;
      --moss: min(104vw, 42dvh, 100dvh - var(--toolbar-room) - var(--sheet-room));
      --pinned: calc(var(--moss) + var(--toolbar-room));

      & .toolbar { position: sticky; top: var(--moss); z-index: 5; }
    }
  }
}

/* The card has to fit in half of the picture. */
@media (min-width: 761px) and (max-height: 640px) {
  .portrait dl { grid-template-columns: 1fr 1fr; column-gap: 0.8rem; font-size: 0.75rem; }
}

/* A phone on its side is too short for one column of buttons. */
@media (min-width: 761px) and (max-height: 540px) {
  main { grid-template-columns: minmax(0, 1fr) 18rem; }
  .toolbar { top: 0.4rem; left: 0.4rem; gap: 0.3rem; }
  .toolbar button { flex-direction: row; justify-content: start; min-height: 0; padding: 0.4rem 0.5rem; }
  .hint { display: none; }
  .portrait { top: 0.4rem; }
  .portrait.low { bottom: 0.4rem; }
}
