.sidebar { display: grid; grid-template-rows: auto auto minmax(0, 1fr); min-height: 0; border-left: 2px solid #cbb88f }
.masthead { padding: 14px 16px 10px }
.masthead h1 { margin: 0; font-size: 1.9rem; font-weight: 700; line-height: 1.1; white-space: nowrap }
.masthead h1 span { color: var(--primary) }
.masthead > p { margin: 0 0 8px; font: italic 1rem var(--serif) }
.masthead > div { display: flex; flex-wrap: wrap; gap: 6px }
.masthead > div > button { flex: auto; flex-direction: column; gap: 0; height: auto; padding: 4px }

.loss { display: flex; gap: 4px; align-items: center; margin: 0 16px 10px; padding: 6px 6px 6px 10px }
.loss p { flex: 1; margin: 0; font-size: 0.9rem; font-weight: 600; line-height: 1.25 }

.wishes { overflow-y: auto; padding: 0 16px 16px }
.wishes h2 { margin: 0; font-size: 0.95rem }
.wishes progress { display: block; width: 100%; margin: 2px 0 10px }
.wishes ul { display: grid; gap: 8px; margin: 0; padding: 0; list-style: none }
.wishes li { margin: 0 }
.portrait { flex: none; width: 32px; height: 32px; border-radius: 50%; background: #f3e7cb }

.wish, .finale { padding: 8px 10px; border: 1px solid #dccba4; border-radius: 12px; background: #fffdf6; animation: arrive 0.4s ease-out }
.wish { display: grid; grid-template-columns: 1fr 72px; grid-template-rows: auto 1fr; gap: 3px 8px }
.wish header { display: flex; gap: 6px; align-items: center; font-size: 0.8rem; line-height: 1.1 }
.wishes strong { font: 700 1.1rem / 1.15 var(--serif) }
.wishes p { grid-column: 1 / -1; margin: 2px 0 0; font-size: 0.82rem; line-height: 1.3 }
.moved-out { color: var(--primary-text) }
.dream { grid-area: 1 / 2 / 3; display: block; align-self: start; overflow: hidden; border-radius: 10px; background: #dceff0; font-size: 0.7rem; line-height: 1.3; text-align: center }
.dream:hover { background: #c9e6e9 }
.sketch { display: block; width: 100%; height: auto; overflow: visible }
.finale { border-color: #e0b63a; background: #fff0b8 }

.wishes .housed { gap: 0; margin-top: 8px }
.housed button { display: flex; gap: 8px; align-items: center; justify-content: start; width: 100%; padding: 4px; border-radius: 8px; text-align: start }
.housed button:hover { background: #f3e7cb }
.housed .portrait { background: #c4dc9b }
.housed b { display: block; font: 600 0.92rem / 1.1 var(--serif) }

@keyframes arrive { from { translate: 24px 0; opacity: 0 } }
