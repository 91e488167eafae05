.booklet { width: min(46rem, 94vw); max-width: none; background: var(--paper); color: var(--ink) }
.booklet header { display: flex; align-items: center; justify-content: space-between }
.booklet h2 { font: 700 1.6rem var(--serif) }

.album { display: grid; grid-template-columns: repeat(auto-fill, minmax(6.2rem, 1fr)); gap: 8px; padding: 0; list-style: none }
.album li { display: grid; margin: 0; padding: 6px; overflow: hidden; border-radius: 12px; background: #f0e5cc; text-align: center }
.album b { font: 700 0.92rem var(--serif) }
.album .found { background: #dceff0 }
.album li:not(.found) .sketch { filter: brightness(0); opacity: 0.18 }
.album li:not(.found) .halo { display: none }

.examples { display: grid; gap: 6px; padding: 0; list-style: none }
.examples li { display: flex; gap: 8px; align-items: center; margin: 0; padding: 2px 12px; border-radius: 12px; background: #dceff0 }
.examples p { flex: 1; margin: 6px 0 }
.examples code { display: block; padding: 0; background: none; color: #6a3fa0; font-weight: 600 }
.examples .sketch { flex: none; width: 4.2rem }
.booklet footer label { margin-right: auto }
