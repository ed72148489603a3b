.stage { display: block; width: 100%; height: 100%; overflow: visible; user-select: none }

.grain { fill: none; stroke: #4a2a1030; stroke-width: 1.5; vector-effect: non-scaling-stroke }
.edge { fill: #0003 }

.wood {
  fill: #38200d;
  font: 700 16px var(--font-heading);
  letter-spacing: 0.16em;
  text-anchor: middle;
  text-transform: uppercase;
}

.roller { fill: var(--brass); stroke: var(--dark-brass); stroke-width: 2; stroke-linecap: round }

/* Right is light and left is dark, as on the dial. */
.tag { color: var(--cream) }
.tag rect { fill: #0c1219; stroke: #5b6f84; stroke-width: 2 }
.tag.right { color: var(--ink) }
.tag.right rect { fill: #c5d4e3; stroke: #c5d4e3 }
