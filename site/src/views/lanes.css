.sides { display: flex; gap: 2px; padding: 2px; border-radius: 8px; background: var(--well) }
.sides button { flex: 1; padding: 0.2rem 0; border-radius: 6px; color: var(--gold); text-align: center }

/* It has room for two lines, so that the lanes stay still as the music goes round. */
.story { min-height: 2lh; margin-top: -0.25rem; overflow-wrap: anywhere; text-wrap: balance }

ol { display: grid; gap: 0.3rem; margin: 0; padding: 0; list-style: none }
li { margin: 0 }

.mixer { display: flex; gap: 0.5rem; align-items: center; margin-bottom: 2px }
.mixer label { display: flex; flex: 1; gap: 0.4rem; align-items: center }
.mixer :is(input, small) { margin: 0 }
.mixer button { padding: 0.1rem 0.45rem; border-radius: 6px; background: #ffffff12; font-size: 0.75rem }

:is(.sides, .mixer) button[aria-pressed="true"] { background: var(--gold); color: #2c1f05 }

svg { display: block; width: 100%; border-radius: 6px; background: var(--well); transition: opacity 0.4s }
.quiet svg { opacity: 0.25 }

.original { fill: var(--gold) }
.playhead { stroke: #ffffffb0 }
