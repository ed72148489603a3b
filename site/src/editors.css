section { display: grid; align-content: start; gap: 0.25rem; outline: none; container-type: inline-size }

header { display: flex; flex-wrap: wrap; align-items: center; gap: 0.4rem; margin-bottom: 0.15rem }
h3 { margin: 0 auto 0 0 }

button, select { height: var(--control); min-height: 0; padding-block: 0; font-size: 0.875rem }
button { padding-inline: 0.65rem }
p { margin: 0; color: var(--dim); font-size: 0.875rem }
.remove { width: var(--control); min-width: 0; padding: 0; color: var(--dim) }

/* The start and the request have the same columns, so that their beats line up. */
.line { display: grid; grid-template-columns: 9.25rem minmax(0, 1fr) var(--control); align-items: center; gap: 0.25rem 0.5rem }
.name { display: flex; align-items: center; gap: 0.4rem; font: 700 1.05rem var(--font-heading) }
.name b { flex: none; width: 1.1rem; font: inherit }
.name select { flex: 1; min-width: 0; color: var(--cream); font-family: var(--font-sans); font-weight: 400 }

.beats { display: grid; grid-template-columns: repeat(8, minmax(0, 1fr)); gap: 3px }
.cell { display: grid; grid-template-columns: minmax(0, 1fr); place-items: center; color: inherit; cursor: pointer; user-select: none }
.cell > * { grid-area: 1 / 1 }
.cell span { color: var(--dim); font-size: 0.875rem; font-weight: 700; pointer-events: none }

.cell input {
  appearance: none;
  width: 100%;
  height: var(--control);
  margin: 0;
  border: 1px solid var(--beat-edge);
  border-radius: 6px;
  background: var(--ink);
  color: inherit;
  cursor: inherit;
}

.cell input::before, .cell input::after { content: none }
.cell input:hover { border-color: currentColor }
.cell.now input:not(:checked) { background: var(--light-half) }
.now input:checked { box-shadow: 0 0 0 2px var(--lamp) }
.cell input:checked { border-color: currentColor; background: currentColor }
.cell input:checked + span { color: var(--ink) }

/* A high-contrast theme drops shadows, and any color but its own. It rings the focus, so a mark is a fill. */
@media (forced-colors: active) {
  .cell input:checked { background: CanvasText }
  .cell input:checked + span { forced-color-adjust: none; color: Canvas }
  .now span { padding-inline: 0.3em; border-block: 2px solid; line-height: 1.2 }
}

.laid, .room { display: flex; flex-wrap: wrap; align-items: center; gap: 0.3rem; min-height: var(--control); margin: 0.15rem 0 0; padding: 0; list-style: none }
.laid li { display: flex; align-items: center; height: var(--control); margin: 0; border-radius: 6px; color: var(--dark-wood); font-size: 0.875rem }
.laid span { padding-inline: 0.6rem }
.laid b { font-family: var(--font-heading); font-size: 1rem }
.laid .remove { margin-left: -0.5rem; color: inherit }
.laid .remove:hover { background: #0002 }
.room p { margin-right: 0.2rem }

.finder div { display: flex; align-items: center; gap: 0.5rem; color: var(--dim); font-size: 0.875rem }
.finder select { width: 4.5rem; color: var(--cream) }
.finder p { min-height: 2.4em; line-height: 1.2 }
.told { color: var(--brass) }

@container (width < 26rem) {
  .line { grid-template-columns: minmax(0, 1fr) auto; margin-bottom: 0.4rem }
  .beats { grid-area: 2 / 1 / auto / -1 }
}
