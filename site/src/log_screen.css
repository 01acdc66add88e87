.summary { display: grid; grid-template-columns: minmax(0, 1fr) 13rem; gap: 1rem 2rem; align-items: center }
.figures { display: flex; flex-direction: column; gap: 1rem; margin: 0 }
.figures dt { color: var(--muted-foreground); font-weight: 400 }
.figures dd { margin: 0; font: 700 1.6rem var(--font-heading) }

@media (width < 56rem) {
  .summary { grid-template-columns: minmax(0, 1fr) }
  .figures { flex-flow: row wrap; justify-content: space-between; gap: .5rem }
  .figures dd { font-size: 1.15rem }
}
