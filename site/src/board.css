.grain { fill: none; stroke: #4a2a1030; stroke-width: 1.5; vector-effect: non-scaling-stroke }
.edge { fill: var(--shade) }

.wood {
  fill: #38200d;
  font: 700 16px var(--font-heading);
  letter-spacing: 0.16em;
  text-anchor: middle;
  text-transform: uppercase;
}

.roller { fill: var(--brass); stroke: var(--dark-brass); stroke-width: 2; stroke-linecap: round }

/* A roller would be in the way of the arrow below it. */
.roller { pointer-events: none }

.handle { color: var(--cream); cursor: pointer; outline: none; transition: opacity 0.4s }

/* A finger that slips up or down an arrow isn't scrolling. Only a block can say so. */
.handle { display: block; touch-action: pinch-zoom }

.reach { fill: transparent }
.plate { fill: #4a2c14; stroke: var(--dark-wood); stroke-width: 1.5; transition: fill 0.12s }

.handle.hinted { color: var(--ink) }
.handle.hinted .plate { fill: var(--hint); filter: drop-shadow(0 0 8px var(--hint)); animation: beckon 1s infinite }

@keyframes beckon { 50% { filter: drop-shadow(0 0 0 var(--hint)) } }

.handle.aimed { color: var(--ink) }
.handle.aimed .plate { fill: var(--lamp) }
.handle:focus-visible .plate { stroke: #fff; stroke-width: 4 }
.handle[aria-disabled="true"] { opacity: 0.25; cursor: default }
