.theater { display: grid; grid-template-rows: auto minmax(0, 1fr); height: 100dvh; min-height: 36rem }

header { display: flex; align-items: center; gap: 0.5rem; padding: 0.6rem 1.5rem; border-bottom: 1px solid var(--line) }
h1 { margin: 0 auto 0 0; font-size: 1.25rem; color: var(--brass) }

main {
  display: grid;
  grid-template:
    "title asked" auto
    "stage clock" minmax(0, 1fr)
    "moves playback" auto
    / minmax(0, 1fr) clamp(20rem, 34vw, 38rem);
}

hgroup { grid-area: title; margin: 0; padding: 1.25rem 1.5rem 0 }
h2 { font: 700 2.2rem / 1.15 var(--font-heading) }
hgroup p { max-width: 46rem; color: var(--dim); font-size: 1rem }

.spotlight {
  grid-area: stage;
  display: grid;
  grid-template-rows: minmax(0, 1fr) auto;
  padding-top: 1rem;
  background: radial-gradient(ellipse 60% 95% at 50% 100%, var(--beam), transparent);
  transition: --beam 1.2s;
}

@property --beam { syntax: "<color>"; inherits: false; initial-value: #3a5873aa }

.spotlight.lit { --beam: #d9963cb0 }

/* The caption is written along the floor. */
.caption {
  order: 1;
  margin: 0;
  padding: 0.45rem;
  border-top: 3px solid #5a4128;
  background: linear-gradient(#2d2015, #1d1610);
  color: #cdbb9c;
  text-align: center;
}

.caption b { color: var(--brass) }

.moves { grid-area: moves; padding: 0.25rem 1.5rem 1rem }
.playback { grid-area: playback; align-content: end; padding: 0.75rem 1rem 1rem }

.asked, .clock, .playback { border-left: 1px solid var(--line); background: var(--night) }
.asked { grid-area: asked; padding: 1.25rem 1.5rem 0 }

/* The dial is as large a square as will fit. */
.clock {
  grid-area: clock;
  display: grid;
  place-content: center;
  padding: 1rem;
  container-type: size;
}

.clock > :global(*) { width: min(100cqw, 100cqh) }
