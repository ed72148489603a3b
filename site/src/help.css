.help { width: min(38rem, 100vw - 1.5rem); max-width: none; background: var(--night); font-size: 1rem }

header { display: flex; align-items: center; justify-content: space-between }
h2 { margin: 0; font: 700 1.7rem var(--font-heading) }
h3 { margin: 1.2rem 0 0 }

p, ol, li { margin: 0.6rem 0 0; color: var(--cream); font-size: 1rem }
b, li::marker { color: var(--brass); font-weight: 700 }

.keys { display: block; columns: 12rem; column-gap: 2.5rem; margin-top: 0.6rem; font-size: 0.9rem }
