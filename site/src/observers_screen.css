.own { background: var(--doubt) }
.other { background: light-dark(#a9bd98, #5d7750) }
.involvement { display: inline-flex; align-items: center; gap: .5rem }
.involvement strong { min-width: 1.5rem }
.bar { display: flex; width: clamp(8rem, 22vw, 18rem); height: .8rem; border-radius: 3px; background: var(--muted); overflow: hidden }
.pairs { display: grid; grid-template-columns: repeat(auto-fill, minmax(min(20rem, 100%), 1fr)); gap: .6rem; padding: 0 }
.pairs li { display: grid; padding: .75rem 1rem }
