.buttons { display: flex; flex-wrap: wrap; align-items: center; gap: 0.5rem }
.centered { justify-content: center }

button[aria-pressed="true"] { border-color: var(--brass); background: var(--brass); color: var(--ink) }

.tally { margin: 0 auto 0 0; color: var(--dim); white-space: nowrap }
.tally b { color: var(--cream); font: 700 1.35rem var(--font-heading) }
