.settings { gap: 0.4rem }
.settings > label { grid-template-columns: 1fr auto; gap: 0; align-items: baseline }

.settings > label > span { grid-column: 1 }

small { grid-column: 2; margin: 0; font-variant-numeric: tabular-nums }
label :global(input[type="range"]) { grid-column: 1 / -1; width: 100%; height: 1.5rem; min-height: 0 }

.pair { display: grid; grid-template-columns: 1fr 1fr; padding-top: 0.2rem }
