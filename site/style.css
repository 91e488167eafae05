@import "stet/look";
@import "./styles/art.css";
@import "./styles/map.css";
@import "./styles/desk.css";
@import "./styles/sidebar.css";
@import "./styles/booklets.css";
@import "./styles/puzzles.css";

@palette { color: #c2502f; gray: warm }

:root {
  --ink: #43322f;
  --paper: #fbf4e4;
  --serif: "Iowan Old Style", "Palatino Linotype", Palatino, Georgia, "Liberation Serif", serif;
  --font-heading: var(--serif);
}

/* A tile has the same colors in the tray and on the map. */
.kind-noun { --face: #fffaec; --edge: #b99a62; --letters: var(--ink) }
.kind-adjective { --face: #ffd9c7; --edge: #cf7f5e; --letters: #712d16 }
.kind-link { --face: #d3ebf2; --edge: #679fb3; --letters: #1d4c5e }
.kind-mark { --face: #5a4552; --edge: #32242d; --letters: #fff4d6 }

.game { display: grid; grid-template: minmax(0, 1fr) auto / minmax(0, 1fr) 19rem; height: 100dvh; min-height: 34rem; color: var(--ink); background: var(--paper) }

.game button:not(.plain, .ghost, .danger, [aria-pressed=true]) { background: #fffdf6; box-shadow: inset 0 0 0 1px #dccba4 }
.game button:not(.plain, .ghost, .danger, [aria-pressed=true], :disabled):hover { background: #fff0c9 }

/* News is shown in the sky, so that it never gets in the way of a move. */
.toasts { --toasts-inset: 0.25rem 19rem auto 0; width: min(40rem, 100vw); margin-inline: auto }
.toasts, .toast { pointer-events: none }
.toast button { pointer-events: auto }
/* These are the blank button that news.stet gives a toast, and the key for it. */
.toast :is(button:empty, kbd) { display: none }

/* On a phone or an upright tablet, the wishes are a strip above the map. */
@media (max-width: 760px), (orientation: portrait) {
  .game { grid-template: auto minmax(13rem, 1fr) auto / minmax(0, 1fr) }
  .toasts { --toasts-inset: 0 0 auto 0 }

  .sidebar { order: -1; grid-template-columns: minmax(0, 1fr); min-height: auto; border: 0; border-bottom: 2px solid #cbb88f }
  .masthead { display: flex; flex-wrap: wrap; gap: 4px 6px; align-items: center; justify-content: space-between; padding: 6px 10px 2px }
  .masthead h1 { font-size: 1.25rem }
  .masthead > p, .masthead > div > button svg { display: none }
  .masthead > div > button { padding: 0 8px }
  .loss { margin: 2px 10px 0; padding-block: 2px }
  .wishes { display: grid; grid-template-columns: auto 1fr; gap: 0 8px; align-items: center; overflow: visible; padding: 0 10px 6px }
  .wishes progress { margin: 8px 0 }
  .wishes .housed { display: none }
  .wishes .waiting { grid-column: 1 / -1; grid-auto-flow: column; grid-auto-columns: min(19rem, 86%); height: 7.6rem; overflow-x: auto }
  .wish { grid-template-columns: 1fr 48px; gap: 0 8px; padding: 6px 10px }
  .wishes strong { font-size: 1rem }

  .puzzle { gap: 4px; overflow: visible; padding: 2px 10px 6px }
  .visitor { gap: 4px; padding: 5px 6px }
  .visitor ul { gap: 2px }
  .visitor li { padding: 2px 4px; font-size: 0.9rem }
  .answer { height: 4.5rem }

  .desk { grid-template-columns: minmax(0, 1fr); gap: 4px; padding: 2px 10px 6px }
  .reader > div { height: 4.6rem }
  .tools form { flex: 1; min-width: 0 }
  .tools input { width: 100% }
  .tools .remove { min-width: 8.5rem; padding-inline: 6px; justify-content: center }
  .tools .remove svg { display: none }

  /* The words scroll, and the marks stay put beside them. */
  .tray { flex-wrap: nowrap; align-items: start }
  .tray .words { display: flex; flex: 1; flex-wrap: wrap; gap: inherit; max-height: 9.6rem; padding: 5px 3px 5px 0; overflow-y: auto }
  .tray .marks { display: grid; gap: 5px; padding: 5px 0 3px }
  .tray.only-marks .words { display: none }
  .tray.only-marks .marks { flex: 1; grid-auto-flow: column }

  /* From this height the desk is always in the window. The map gives way first, and then what's above it. */
  @media (height >= 568px) {
    .game { grid-template-rows: minmax(0, auto) minmax(7.5rem, 1fr) auto; min-height: 0 }
    .sidebar { min-height: 0; overflow-y: auto }
    .puzzle { grid-template-rows: auto minmax(0, auto) }
    .visitor { overflow-y: auto }
  }

  /* A short screen has a lower desk, to leave room for the map. */
  @media (568px <= height < 720px) {
    .reader > div { height: 3.4rem }
    .tray .words { max-height: 6.4rem }
    .tray:not(.only-marks) .marks { grid-template-rows: auto auto; grid-auto-flow: column; gap: 8px 5px }
    .answer { height: 3.5rem }
  }
}

@media (prefers-reduced-motion: reduce) {
  * { animation: none !important; transition: none !important }
}
