svg { display: block; width: 100%; max-width: 52rem }
text { fill: var(--muted-foreground); font-size: 12px; text-anchor: middle }
.stage-title { text-anchor: end }
.band { fill: var(--forest-floor) }
.level { stroke: var(--forest-grid) }
.course { stroke: var(--primary-text); stroke-width: 2.5 }
.face { fill: var(--stage); stroke: var(--stage-edge) }
.set-aside .face { stroke-width: 1.8; stroke-dasharray: 4 2.9 }
.halo { fill: var(--doubt); opacity: .2 }
.dot text { fill: var(--on-stage); font-size: 13px; font-weight: 700 }
.strip { position: relative; display: inline-flex; gap: 2px; vertical-align: middle }

/* On a phone the classes' names are cropped off, which leaves the dots large enough to read. */
@media (width < 40rem) {
  .history-chart { overflow: hidden }
  svg { width: 116%; max-width: none; margin-left: -16% }
  .year, .dot text { font-size: 16px }
  .strip { flex-wrap: wrap }
}
