.transport { display: flex; gap: 1.25rem; align-items: center; justify-content: center }
.transport .primary { padding: 0.6rem 1.3rem; border-radius: 2rem; font-size: 1rem }

label { display: flex; gap: 0.4rem; align-items: center; width: 8rem }
label :global(input) { min-width: 0 }

.alert { margin-top: 0.5rem }

.play {
  position: absolute;
  top: 50%;
  left: 50%;
  display: grid;
  place-items: center;
  width: 12cqw;
  height: 12cqw;
  border: 1px solid #bfe6ff66;
  border-radius: 50%;
  background: #7dd3fc1f;
  color: #eaf7ff;
  translate: -50% -50%;
  transition: background 0.15s;
}

.play:hover { background: #7dd3fc44 }
.play :global(svg) { width: 5cqw; height: 5cqw; fill: currentColor }
