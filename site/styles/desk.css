.desk {
  grid-column: 1 / -1;
  display: grid;
  grid-template-columns: minmax(0, 1fr) auto;
  gap: 8px 16px;
  align-items: center;
  padding: 8px 16px 14px;
  border-top: 2px solid #cbb88f;
  background: #f3e7cb;
}

/* Its height is fixed, so that the map doesn't jump as a reading grows. */
.reader { display: flex; gap: 12px; align-items: center; min-width: 0 }
.reader > div { flex: 1; height: 3.4rem; overflow-y: auto; align-content: center; line-height: 1.1 }
.reader button { flex: none }
.reader button[aria-pressed=true] { background: #6a3fa0; color: #fff }
.reader :is(small, code) { display: block; padding: 0; background: none; font-size: 0.8rem; line-height: 1.2 }
/* Long brackets scroll by themselves, and leave room for a line of the English. */
.reader code { max-height: calc(100% - 1.25rem); overflow-y: auto; color: #6a3fa0; font-weight: 600 }
.reader p { margin: 0; font: 1.05rem / 1.1 var(--serif) }

.tools { display: flex; gap: 6px; align-items: center }
.tools input { width: 9.5rem }
.tools .remove { flex: none; min-width: 10rem; justify-content: start; white-space: nowrap }

.tray { grid-column: 1 / -1; display: flex; flex-wrap: wrap; gap: 8px 5px; align-items: center }
.tray > div { display: contents }

.tile {
  display: grid;
  place-items: center;
  min-width: 44px;
  height: 34px;
  padding: 0 9px;
  border: 1px solid var(--edge);
  border-radius: 7px;
  background: var(--face);
  box-shadow: 0 3px var(--edge);
  color: var(--letters);
  font: 700 16px / 1 var(--serif);
  cursor: grab;
  user-select: none;
  touch-action: pan-y pinch-zoom; /* A finger that slips sideways is still pressing. */
  transition: translate 0.1s;
}
.tile.kind-mark { font-size: 24px }
.tile:hover { translate: 0 -2px }
.tile.new { position: relative; animation: drop 0.5s ease-out }
.tile.new::after { content: ""; position: absolute; inset: -4px -3px auto auto; width: 10px; height: 10px; border-radius: 50%; background: var(--primary) }
.carried { position: fixed; z-index: 10; translate: -50% -20%; rotate: -5deg; pointer-events: none }
