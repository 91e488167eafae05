.puzzles { display: grid; grid-template-columns: repeat(auto-fill, minmax(min(17rem, 100%), 1fr)); gap: 6px; padding: 0; list-style: none }
.puzzles li { display: grid; margin: 0 }
.puzzles button { display: flex; gap: 8px; align-items: center; justify-content: space-between; padding: 6px 12px; border-radius: 12px; background: #f0e5cc; text-align: start }
.puzzles button:has(.badge) { background: #dceff0 }
.puzzles li button:hover { background: #fff0c9 }
.puzzles b { display: block; font: 700 1rem / 1.2 var(--serif) }

.puzzle { display: grid; gap: 8px; align-content: start; overflow-y: auto; padding: 4px 16px 16px }
.puzzle > :is(header, footer) { display: flex; gap: 6px; align-items: center; justify-content: space-between }
.puzzle h2 { margin: 0; font-size: 1.1rem; font-weight: 700; line-height: 1.5rem }
.puzzle footer { flex-wrap: wrap }
.puzzle footer button { flex: auto; padding-inline: 6px }
.allowance { align-self: center; margin: 0 0 0 6px; font-weight: 600 }
.answer { width: 100%; height: 7.5rem; border-radius: 12px; background: #dceff0 }

.visitor { display: grid; gap: 6px; padding: 8px 10px; border: 1px solid #dccba4; border-radius: 12px; background: #fffdf6 }
.visitor p { margin: 0 }
.visitor header { display: flex; gap: 8px; align-items: center; font-size: 0.82rem; line-height: 1.2 }
.visitor q { font-style: italic }
.visitor ul { display: grid; gap: 3px; margin: 0; padding: 0; list-style: none }
.visitor li { position: relative; display: flex; gap: 6px; align-items: center; margin: 0; padding: 4px 6px; border-radius: 7px; background: #fbe9df; font: 1rem / 1.15 var(--serif) }
.visitor li svg { flex: none; color: #a83a1c; stroke-width: 3 }
.visitor .met { background: #e1efcc }
.visitor .met svg { color: #2c6b2f }

/* It's below the map's frame, so it can't cover the cursor. It keeps room for two lines, so that the map doesn't jump. */
.whole-run { align-content: center; min-height: calc(2lh + 4px); margin: 0; padding: 2px 10px; background: var(--paper); font: 700 0.85rem / 1.15 var(--serif); text-align: center }
@media (width > 760px) { .whole-run { display: none } }
