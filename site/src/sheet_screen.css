.tiles { display: grid; grid-template-columns: repeat(auto-fill, minmax(9.5rem, 1fr)); gap: .5rem; margin: 0; padding: 0; list-style: none }

.tile {
  display: flex; align-items: center; justify-content: space-between; gap: .5rem;
  height: 100%; min-height: 3.5rem; padding: .5rem .75rem;
  border: 1px solid var(--border); border-radius: var(--radius);
  background: var(--card); color: inherit; text-decoration: none;
}

.tile:hover { border-color: var(--primary) }
.tile.wanted { border-color: var(--primary); background: var(--forest-floor); color: var(--primary-text) }
.tile .tag { white-space: normal; overflow-wrap: anywhere }
.tile small { display: block }
