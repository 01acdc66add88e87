.parade { display: grid; grid-template-columns: repeat(5, 1fr) }
.drawing { width: 100%; fill: none; stroke-linecap: round; stroke-linejoin: round }
.ground { stroke: var(--muted-foreground); stroke-width: 1.5 }
.branch { stroke: #7a6350; stroke-width: 3.5 }
.twig { stroke: #7a6350; stroke-width: 1.4 }
.crack { stroke: #2b1c1273; stroke-width: 1.1 }
.bark { fill: #7a6350 }
.wood { fill: #ecd9a6; stroke: #7a6350 }
.soft { fill: #c48b4f; stroke: #8a5c30 }
.rotten { fill: #96593a }
.soil { fill: #5a4136 }
.moss { fill: #75964a }
.seedling { fill: #75964a; stroke: #5c8038; stroke-width: 1.3 }
