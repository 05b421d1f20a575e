.stars { display: inline-flex; gap: 2px; color: rgb(255 255 255 / 0.3); }
.stars span { display: flex; }
.earned { color: var(--gold); }
.earned :global(svg) { fill: currentColor; }
