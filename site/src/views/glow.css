.glow {
  position: absolute;
  inset: 0;
  width: 100%;
  height: 100%;
  filter: drop-shadow(0 0 5px #ffe9b0);
  pointer-events: none;
  stroke-linecap: round;
  stroke-linejoin: round;
}

circle { fill: var(--gold) }

.lit { fill: #fff6dc; stroke: #fff6dc; stroke-width: 0.9 }
.sparks { stroke: #fff }
.past { opacity: 0; transition: opacity 1.2s ease-out }
