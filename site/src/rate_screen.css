form { max-width: none }
.saved { --gap: .5rem; padding: .75rem 1rem; border-radius: var(--radius); background: var(--muted) }
.choices { display: grid; grid-template-columns: repeat(5, 1fr); gap: .6rem; width: 100% }

.choice {
  position: relative; display: grid; grid-template-columns: 1fr; align-content: start; gap: .75rem;
  padding: .9rem; border: 1px solid var(--border); border-radius: var(--radius);
  background: var(--card); cursor: pointer;
}

.choice > :global(*) { grid-area: auto }
.choice:hover { border-color: var(--primary) }
.choice:has(:checked) { border-color: var(--primary); background: var(--forest-floor); box-shadow: 0 0 0 2px var(--primary) }
.choice input { position: absolute; inset: .7rem .7rem auto auto; margin: 0 }
.choice strong { display: flex; align-items: center; gap: .5rem; margin-bottom: .3rem }
.choice small { display: block; color: var(--muted-foreground); font-weight: 400 }
.save { min-height: 3rem; min-width: 14rem }

@media (width < 56rem) {
  .choices { grid-template-columns: 1fr; gap: .4rem }
  .choice { grid-template-columns: 5rem 1fr; align-items: center; padding: .5rem .7rem }
  .save { position: sticky; bottom: .75rem; width: 100% }

  /* A leader has the menu along the bottom. */
  :global(.shell:has(nav)) .save { bottom: 4.5rem }
}
