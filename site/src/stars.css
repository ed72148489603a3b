.stars { display: inline-flex; flex: none; gap: 0.1em; color: #ffffff45 }
.stars span { display: flex }
.stars :global(svg) { width: 1em; height: 1em }

.earned { color: var(--brass) }
.earned :global(svg) { fill: currentColor }
