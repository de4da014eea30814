.thumbnail { flex: none; width: 2.7rem; height: 2.7rem }
.hexagon { fill: none; stroke: var(--gold); stroke-width: 14 }
