figure, figcaption { display: grid; gap: .5rem; margin: 0 }

/* The padding keeps the zoom buttons from covering a pin. */
svg { width: 100%; max-height: 38rem; padding-bottom: 2.75rem; border-radius: var(--radius); background: var(--forest-floor) }
rect { fill: none; stroke: var(--forest-grid) }
text { text-anchor: middle }
.pin { cursor: pointer }
.pin:hover circle { stroke: var(--foreground); stroke-width: 2.5 }
circle { fill: var(--stage, var(--card)); stroke: var(--stage-edge); stroke-width: 1.2 }
.mark { fill: var(--on-stage, var(--foreground)); font-size: 13px; font-weight: 700 }

/* A tag's font size comes from `TagStyle` in map_layout.stet, which measures it. */
.name { fill: var(--muted-foreground); dominant-baseline: central }
.plate { fill: var(--card); stroke: var(--primary); stroke-width: 1.5 }
.sought .name { fill: var(--foreground); font-weight: 700 }

/* A click goes through to the pin, which can still be seen. */
.pin:not(.sought) .over-pin { pointer-events: none }

/* `outline` in map_layout.stet is half of this stroke-width. */
.ring { fill: none; stroke: var(--doubt); stroke-width: 1.8; stroke-dasharray: 4 2.8 }
