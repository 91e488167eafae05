@import "stet/look";
@import "./styles/art.css";
@import "./styles/map.css";
@import "./styles/desk.css";
@import "./styles/sidebar.css";
@import "./styles/booklets.css";

@palette { color: #c2502f; gray: warm }

:root {
  --ink: #43322f;
  --paper: #fbf4e4;
  --serif: "Iowan Old Style", "Palatino Linotype", Palatino, Georgia, "Liberation Serif", serif;
  --font-heading: var(--serif);
}

/* A tile has the same colors in the tray and on the map. */
.kind-noun { --face: #fffaec; --edge: #b99a62; --letters: var(--ink) }
.kind-adjective { --face: #ffd9c7; --edge: #cf7f5e; --letters: #712d16 }
.kind-link { --face: #d3ebf2; --edge: #679fb3; --letters: #1d4c5e }
.kind-mark { --face: #5a4552; --edge: #32242d; --letters: #fff4d6 }

.game { display: grid; grid-template: minmax(0, 1fr) auto / minmax(0, 1fr) 19rem; height: 100dvh; color: var(--ink); background: var(--paper) }

.game button:not(.plain, .ghost, .danger, [aria-pressed=true]) { background: #fffdf6; box-shadow: inset 0 0 0 1px #dccba4 }
.game button:not(.plain, .ghost, .danger, [aria-pressed=true], :disabled):hover { background: #fff0c9 }

/* Only the latest news is shown, and in the sky, so that it never gets in the way of a move. */
.toasts { --toasts-inset: 0.25rem 19rem auto 0; width: min(40rem, 100vw); margin-inline: auto }
.toasts, .toast { pointer-events: none }
.toast ~ .toast { display: none }
.toast button { pointer-events: auto }

@media (prefers-reduced-motion: reduce) {
  * { animation: none !important; transition: none !important }
}
