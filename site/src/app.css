.theater { display: grid; grid-template-rows: auto minmax(0, 1fr); height: 100dvh }

header { padding: 0.6rem 1.5rem; border-bottom: 1px solid var(--line) }
h1 { font-size: 1.25rem; color: var(--brass) }

main { display: grid; grid-template-rows: auto minmax(0, 1fr) }
hgroup { padding: 1.25rem 1.5rem 0 }
h2 { font-size: 2rem }

.spotlight {
  padding: 0.5rem 1rem 0;
  background: radial-gradient(ellipse 60% 90% at 50% 100%, #35506599, transparent);
}
