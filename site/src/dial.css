.dial { position: relative; aspect-ratio: 1; container-type: inline-size; user-select: none }
svg { display: block; width: 100%; color: var(--dim) }

.face { fill: var(--dark-half) }
.rim { fill: none; stroke: var(--dark-brass); stroke-width: 3 }
.light-half { fill: var(--light-half) }
.track, .spoke { fill: none; stroke: var(--line) }
.hand, .pin { fill: var(--brass) }
.slice { fill: transparent; cursor: pointer }

.outline { fill: currentColor; stroke: currentColor; stroke-width: 2; stroke-dasharray: 5 3.5 }
.outline.filled { stroke-dasharray: none }

.forecast path { fill: none; stroke: currentColor; opacity: 0.5 }
.forecast circle { fill: var(--lamp); stroke: currentColor; stroke-width: 3 }

.token circle { fill: currentColor }

.token text {
  fill: var(--ink);
  font-family: var(--font-heading);
  font-weight: 700;
  text-anchor: middle;
  dominant-baseline: central;
}

.beat {
  position: absolute;
  display: grid;
  place-items: center;
  width: max(9.5cqw, 26px);
  height: max(9.5cqw, 26px);
  min-height: 0;
  padding: 0;
  translate: -50% -50%;
  border: 1px solid var(--beat-edge);
  border-radius: 50%;
  background: var(--night);
  font: 700 max(4.6cqw, 14px) / 1 var(--font-sans);
}

.beat:hover { border-color: var(--brass) }

/* The hint's beat stays dark, unlike the chosen one, and has the Hint button's bulb beside it. */
.advised { border: 2px dashed var(--brass); color: var(--brass) }
.bulb { position: absolute; width: max(6.5cqw, 16px); translate: -50% -50%; pointer-events: none }
.bulb :global(svg) { display: block; width: 100%; height: auto; color: var(--hint); fill: var(--faint-hint) }
