.case, .instrument {
  fill: currentColor;
  stroke: currentColor;
  stroke-width: 3;
  stroke-linejoin: round;
}

.shade { fill: var(--shade) }
.face { fill: var(--ink) }
.lamp { fill: var(--lamp) }
.skin { fill: var(--cream) }
.feet { fill: var(--dark-brass) }
.brass { fill: var(--brass) }
.scale { stroke: currentColor; stroke-width: 1.5; opacity: 0.45 }
.slit { stroke: var(--ink); stroke-width: 2.5; stroke-linecap: round }
.bracket { fill: none; stroke: var(--dark-brass); stroke-width: 3 }
.halo { fill: none; stroke: currentColor; stroke-width: 3 }
.letter { fill: var(--ink); font: 700 26px var(--font-heading); text-anchor: middle }

/* The pendulum has a dark edge, so that it shows against a lit lamp as well as a dark face. */
.weight, .knob { fill: var(--brass); stroke: var(--ink); stroke-width: 1.5; stroke-linejoin: round }
.rod { stroke: var(--cream); stroke-width: 3.5; stroke-linecap: round }
.rod-edge { stroke: var(--ink); stroke-width: 7.5 }
