/* It keeps its height whatever it says, so that the boards don't move under the pointer. */
.prompter { display: flex; align-items: center; gap: 0.75rem; height: 3.5rem }

p { flex: 1; margin: 0; font-size: 1rem; line-height: 1.3 }
.stuck { color: var(--stuck) }
.hint { color: var(--brass) }
.won p { font: 700 1.2rem / 1.15 var(--font-heading) }

.award { display: flex; font-size: 1.7rem; animation: arrive 0.6s cubic-bezier(0.3, 1.8, 0.5, 1) }

@keyframes arrive { from { scale: 0.2; opacity: 0 } }

@media (width < 62rem) {
  p { font-size: 0.875rem }
  .won p { font-size: 0.95rem }
  .award { font-size: 1.2rem }
}

@media (width < 62rem) and (height < 48rem) {
  .prompter { gap: 0.5rem; height: 3rem }
  p { line-height: 1.14 }
  .won p { font-size: 0.875rem; line-height: 1.14 }
}
