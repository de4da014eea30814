.corner {
  --size: max(6.2cqw, 28px);
  position: absolute;
  display: grid;
  justify-items: center;
  translate: -50% -50%;
}

.bead {
  display: grid;
  place-items: center;
  width: var(--size);
  height: var(--size);
  border-radius: 50%;
  background: radial-gradient(circle at 35% 30%, #fff8e3, var(--gold) 55%, #dcab4e);
  box-shadow: 0 0 0 2px var(--night);
  color: #2c1f05;
  font-size: calc(var(--size) * 0.37);
  font-weight: 700;
  white-space: nowrap;
  cursor: ns-resize;
  touch-action: none;
  user-select: none;
  transition: box-shadow 0.4s;
}

.bead.sounding { box-shadow: 0 0 0 2px #fff, 0 0 22px 6px #ffdf9499 }

button {
  display: grid;
  place-items: center;
  width: var(--size);
  height: 1.25rem;
  color: var(--gold);
  filter: drop-shadow(0 0 2px var(--night));
  opacity: 0.75;
}

button:hover { opacity: 1; scale: 1.2 }
button:disabled { opacity: 0 }

/* On a small flake the arrows would crowd the next bead, and a finger drags instead. */
@container (width < 440px) {
  button { display: none }
}
