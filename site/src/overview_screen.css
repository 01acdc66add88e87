.halves { margin-top: 2rem }
.beside-map { gap: 2rem }
.years { display: grid; gap: .3rem; margin: 0; padding: 0 }
.years li { display: grid; grid-template-columns: 2.75rem 1fr; align-items: center; margin: 0 }
.bar { display: flex; gap: 1px; height: 1.75rem }

.bar span {
  display: grid; place-items: center; border-radius: 3px; overflow: hidden;
  background: var(--stage); color: var(--on-stage); font-size: .8rem; font-weight: 600;
}
