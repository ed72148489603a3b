.playbill { width: min(50rem, 100vw - 1.5rem); max-width: none; background: var(--night) }

header { display: flex; align-items: center; gap: 0 0.5rem }
h2 { margin: 0; font: 700 1.7rem var(--font-heading) }
.total { margin: 0 auto 0 0.5rem; color: var(--brass) }

h3 { margin: 0.9rem 0 0 }

.pieces, .yours { display: grid; grid-template-columns: repeat(4, minmax(0, 1fr)); gap: 0.5rem; margin: 0.4rem 0 0 }

.none { margin: 0.4rem 0 0; color: var(--dim) }
.yours { padding: 0; outline: none; list-style: none }
.yours li { position: relative; display: grid; margin: 0 }
.yours a { grid-template-rows: auto 1fr auto }
.yours b { white-space: pre-wrap; overflow-wrap: anywhere }
.yours button { position: absolute; top: 0; right: 0; width: 1.9rem; min-width: 0; height: 1.9rem; min-height: 0; padding: 0; color: var(--dim) }

a {
  display: grid;
  gap: 0.3rem;
  padding: 0.65rem 0.75rem;
  border: 1px solid var(--line);
  border-radius: var(--radius);
  background: var(--ink);
  color: var(--cream);
  text-decoration: none;
}

a:hover, a[aria-current] { border-color: var(--brass) }
a > svg { width: 5rem }
b { font: 700 1.05rem / 1.15 var(--font-heading) }

.encore { margin-top: 1rem; gap: 0.1rem }
.encore span { color: var(--dim) }

/* A high-contrast theme gives every card a bright border, so the open piece's is filled. */
@media (forced-colors: active) {
  a[aria-current] { border-color: LinkText; background: LinkText; color: Canvas }
  a[aria-current] :global(span) { color: inherit }
  .yours button { background: ButtonFace }
}

@media (width < 44rem) {
  .pieces, .yours { grid-template-columns: repeat(2, minmax(0, 1fr)) }
}

@media (width < 32rem) {
  header { flex-wrap: wrap }
  h2 { margin-right: auto }
  .total { order: 1; flex: 100%; margin: 0 }
}
