.map { position: relative; display: grid; grid-template: minmax(0, 1fr) auto / minmax(0, 1fr); min-height: 0; overflow: hidden; background: #c4dc9b }
.map svg[role=group] { display: block; width: 100%; height: 100%; overflow: visible; user-select: none }
/* The zoom buttons go in the sky, where they cover no street. */
.map :has(> button) { inset: 8px 8px auto auto }

.sky { fill: #cfe9ee }
.wisp { fill: #fff; opacity: 0.8 }
.far-hills { fill: #b2d5b4 }
.grass { fill: #c4dc9b }
.sea { fill: #a9d8e4 }
.waves { fill: none; stroke: #fff; stroke-width: 1.5; stroke-linecap: round }
.tuft { fill: none; stroke: #a6c67c; stroke-width: 1.5; stroke-linecap: round }
.daisies { stroke: #f4f7dc; stroke-width: 4; stroke-linecap: round }
.curb { fill: none; stroke: #cbb88f; stroke-width: 8 }
.road { fill: #e6d7b3; stroke: #e6d7b3; stroke-width: 3 }
.street-name { font: italic 600 13px var(--serif); letter-spacing: 0.03em; fill: #4c6435 }

.paving { fill: #eee2c4; stroke: transparent; stroke-width: 6 }
.space { cursor: pointer; outline: none }
.space:hover .paving { fill: #fbf3dc }
.cursor { fill: none; stroke: var(--primary); stroke-width: 2.5; stroke-linecap: round; pointer-events: none }
.cursor path { animation: pulse 0.8s ease-in-out infinite alternate }
.cursor .caret { stroke-width: 6 }

.laid { pointer-events: none; animation: drop 0.18s ease-out }
.laid .edge { fill: var(--edge) }
.laid .face { fill: var(--face); stroke: var(--edge) }
.laid text { font: 700 16px var(--serif); text-anchor: middle; fill: var(--letters) }
.laid.kind-mark text { font-size: 30px; translate: 0 2px }
.laid.idle .edge { fill: none }
.laid.idle .face { fill-opacity: 0.5; stroke-dasharray: 4 3; stroke-width: 1.5 }
.laid.idle text { font-style: italic; font-weight: 400 }

.bracket { fill: none; stroke: #6a3fa0; stroke-width: 2.5; stroke-linejoin: round; pointer-events: none }

.fence { fill: #fffdf6; stroke-width: 1.1; pointer-events: none }
.fence-stop { fill: #8c7468 }
.fence-exclamation { fill: #ffd23e }
.fence-exclamation :nth-child(even) { fill: #ee6f62 }
.fence-question { fill: #dcdffb; stroke: #6d72bd; stroke-dasharray: 2 3 }

.shadow { fill: #5f8a3c; opacity: 0.22 }
.current > .shadow { fill: #fff6b8; stroke: #fff6b8; stroke-width: 10; opacity: 0.9 }
.rising { animation: rise 0.45s cubic-bezier(0.3, 1.6, 0.5, 1) }
.floating { animation: rise 0.45s ease-out, bob 2.6s ease-in-out infinite alternate }

.residents { pointer-events: none }
.resident { animation: hop 0.25s ease-out 6 alternate }
.heart { fill: #ee5f6e; opacity: 0; animation: love 2.4s ease-out }
.bunting { animation: drop 0.6s ease-out }
.bunting path { fill: var(--band) }
.bunting circle {
  fill: none;
  stroke: var(--band);
  stroke-width: 22;
  stroke-dasharray: 3 12.25;
  opacity: 0;
  transform-box: fill-box;
  transform-origin: center;
  animation: burst 2.6s ease-out 4;
}

@keyframes hop { to { translate: 0 -9px } }
@keyframes love { 15%, 70% { opacity: 1 } to { translate: 0 -26px } }
@keyframes burst { from { scale: 0; opacity: 1 } 50% { opacity: 1 } }
@keyframes drop { from { translate: 0 -8px; opacity: 0.3 } }
@keyframes rise { from { scale: 0.7 0.2 } }
@keyframes bob { to { translate: 0 5px } }
@keyframes pulse { to { opacity: 0.4 } }
