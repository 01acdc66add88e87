.blank { margin: 0; padding-top: 1rem; border-bottom: 1px solid var(--foreground); font-weight: 650 }
.classes { padding: 0; list-style: none; font-size: .85rem }
.classes li { margin: 0 }
.tag { white-space: normal; overflow-wrap: anywhere }
.position { white-space: nowrap }
.flag { display: flex; align-items: center; gap: .25rem }
.box { height: 2rem; border: 1px solid var(--foreground) }

@media print {
  .screen-only { display: none }

  /* However long a log's details are, its boxes have to stay on the paper. */
  .printout :global(table) { table-layout: fixed; width: 100%; min-width: 0; font-size: .85rem }
  .printout :global(td) { min-width: 0; overflow-wrap: anywhere }
}
