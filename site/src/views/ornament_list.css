.ornaments { grid-area: ornaments; outline: none }

ul { display: grid; gap: 2px; margin: 0 -0.4rem; padding: 0; list-style: none }

li {
  display: flex;
  gap: 0.5rem;
  align-items: center;
  min-width: 0;
  margin: 0;
  padding-right: 0.4rem;
  border-radius: 8px;
}

li:hover { background: #ffffff0a }
li.selected { background: color-mix(in srgb, currentColor 15%, transparent) }
li.off button { opacity: 0.5 }

li button {
  display: flex;
  flex: 1;
  gap: 0.5rem;
  align-items: center;
  min-width: 0;
  padding: 0.45rem 0 0.45rem 0.4rem;
  background: none;
  color: inherit;
  text-align: start;
}

li svg { flex: none; width: 2.1rem; height: 1.1rem }
li path { fill: currentColor; fill-opacity: 0.45; stroke: currentColor; vector-effect: non-scaling-stroke }

/* Only the name is ever cut short. What doesn't fit beside it goes below. */
.words { display: flex; flex: 1; flex-wrap: wrap; column-gap: 0.3em; align-items: baseline; min-width: 0 }
.words strong { overflow: hidden; text-overflow: ellipsis; white-space: nowrap }
.words small { white-space: normal }
.uses { font-variant-numeric: tabular-nums }
