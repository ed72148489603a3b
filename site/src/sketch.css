.sketch { display: block; width: 100%; height: 100%; overflow: visible; user-select: none }

.tag circle { fill: var(--dark-half); stroke: var(--tag-edge); stroke-width: 2 }
.tag text { fill: var(--cream); font: 700 28px var(--font-sans); text-anchor: middle; dominant-baseline: central }
