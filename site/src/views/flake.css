.flake {
  position: relative;
  container-type: inline-size;
  width: min(100%, max(100dvh - 13.6rem, 28rem));
  aspect-ratio: 1;
  margin-inline: auto;
  background: radial-gradient(closest-side, #2a4f9a55, #1a336822 65%, transparent);
}

svg {
  position: absolute;
  inset: 0;
  width: 100%;
  height: 100%;
  stroke-linejoin: round;
}

.crystals { filter: drop-shadow(0 0 7px #6db6ff80); will-change: transform }

/* A generation spreads out from the hexagon as it joins, and draws back when it leaves. */
svg > g { clip-path: circle(80px at 0 0) view-box; opacity: 0; transition: clip-path 0.5s, opacity 0.5s }
g.grown { clip-path: circle(340px at 0 0) view-box; opacity: 1; transition: clip-path 1.8s, opacity 0.3s }
g.grown.silent { opacity: 0.25 }

@media (prefers-reduced-motion: reduce) {
  svg > g, g.grown { transition: none }
}

.facets { fill: #ffffffa8 }
.hexagon { fill: #16295a; stroke: var(--gold); stroke-width: 1.8 }
.etching { fill: #0d1a3d; stroke: #7dd3fc55; stroke-width: 1 }

.caption {
  position: absolute;
  top: 2%;
  left: 1.5%;
  width: 27%;
  margin: 0;
  color: var(--gold);
  font: italic max(2.8cqw, 0.75rem) / 1.25 var(--font-heading);
}
