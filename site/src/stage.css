.stage { display: block; width: 100%; height: 100%; overflow: visible; user-select: none; touch-action: pan-y pinch-zoom }
.load { cursor: grab }
.load:active { cursor: grabbing }

.resting { opacity: 0.4 }
.stage, .load { transition: opacity 0.15s }
.spared .load { opacity: 0.55 }

/* Right is light and left is dark, as on the dial. */
.tag { color: var(--cream) }
.bubble { fill: var(--dark-half); stroke: var(--tag-edge); stroke-width: 2 }
.tag.right { color: var(--ink) }
.tag.right .bubble { fill: #c5d4e3; stroke: #c5d4e3 }

.fate { fill: var(--cream); font: italic 700 22px var(--font-heading); text-anchor: middle }
