.pad {
  display: block;
  width: 100%;
  border-radius: 8px;
  background: var(--well);
  cursor: crosshair;
  touch-action: none;
  user-select: none;
}

text { fill: #8fa2c9; font-size: 9.5px }

.stripe { fill: #ffffff07 }
.bar-line { stroke: var(--hairline) }
.contour { fill: none; stroke: currentColor; stroke-width: 1.5; stroke-opacity: 0.5 }
.fixed { color: var(--gold); fill: currentColor }
.drawn { fill: currentColor }
.column { fill: transparent }

g { outline: none }
g:hover > .column { fill: #ffffff0a }
g:focus-visible > .column { stroke: currentColor }
