.case { display: grid; grid-template-columns: minmax(0, 3fr) minmax(0, 2.2fr); gap: 1rem 2rem; align-items: start }
.case header { display: grid; grid-template-columns: 1fr auto; gap: 1rem; align-items: start }
h2 a { text-decoration: none }
.account { display: grid; gap: .35rem }
.findings { display: grid; grid-template-columns: repeat(auto-fit, minmax(11rem, 1fr)); gap: .5rem }
.note { display: grid; grid-template-columns: 1fr auto; gap: .5rem; align-items: start }
.note input { width: 100% }
.account > * { margin: 0 }
.verdict { padding: .75rem 1rem; border-radius: var(--radius); background: var(--forest-floor) }

@media (width < 60rem) {
  .case { grid-template-columns: minmax(0, 1fr) }
}
