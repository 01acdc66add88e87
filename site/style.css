@import "stet/look";

@palette { color: #3f6b34; gray: warm }

:root {
  --font-size: 15px;
  --font-heading: "Iowan Old Style", "Palatino Linotype", Palatino, Georgia, serif;
  --forest-floor: light-dark(#eff3e6, #1d241a);
  --forest-grid: light-dark(#d7dfc8, #323d2c);
  --doubt: light-dark(#c02744, #ff8fa0);
  --stage-edge: light-dark(#3a2a1c66, #f3e9d280);
}

/* The decay classes darken from fresh wood to humus. */
.stage-1 { --stage: #f2e7b6; --on-stage: #33260f }
.stage-2 { --stage: #e3bd6d; --on-stage: #33260f }
.stage-3 { --stage: #c78845; --on-stage: #241705 }
.stage-4 { --stage: #8b5230; --on-stage: #fff }
.stage-5 { --stage: #47322b; --on-stage: #fff }
.set-aside { --stage: var(--card); --on-stage: var(--doubt); --stage-edge: var(--doubt) }
.unrated { --stage: var(--card); --on-stage: var(--foreground) }
.highlighted { --stage: var(--primary); --on-stage: var(--primary-foreground) }

.stage-chip {
  display: inline-grid; place-items: center; flex: none; width: 1.5rem; height: 1.5rem;
  border: 1px solid var(--stage-edge); border-radius: 50%;
  background: var(--stage); color: var(--on-stage); font-size: .8rem; font-weight: 700; line-height: 1;
}

.stage-chip.set-aside { border: 1.5px dashed var(--doubt) }

.legend { display: flex; flex-wrap: wrap; gap: .35rem 1rem; margin: 0; padding: 0; color: var(--muted-foreground); font-size: .85rem }
.legend li { display: flex; align-items: center; gap: .35rem; margin: 0 }
.legend i { width: .8rem; height: .8rem; border-radius: 3px }

.halves { display: grid; grid-template-columns: repeat(auto-fit, minmax(min(24rem, 100%), 1fr)); gap: 1.5rem 2.5rem; align-items: start }
.back { display: flex; align-items: center; gap: .35rem; width: fit-content; text-decoration: none }
.pair { display: grid; grid-template-columns: 1fr 1fr; gap: 1rem }
.tag { font-weight: 650; font-variant-numeric: tabular-nums; white-space: nowrap }

/* A paper sheet has no rating, but a message that's still showing may, as in "Saved A1 as class 4." */
@media print {
  .toasts, #notices, .shell > header:has(~ .printout) { display: none }
}

/* Signing in */
.lobby { padding: 10vh 1rem 2rem }
.sign-in { width: 100%; max-width: 26rem; margin-inline: auto }
.signed-out { visibility: hidden }
.sign-in-again { width: 26rem; border: 0; background: none; box-shadow: none }
.sign-in-again[open] { display: grid; gap: 1rem }
.sign-in-again > .row { order: -1 }
.sign-in-again::backdrop { background: var(--background) }
