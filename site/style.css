@import "stet/look";

@palette { color: #7dd3fc }

:root {
  --gold: #ffdf94;
  --night: #070d20;
  --panel: #0f1a38;
  --well: #09122b;
  --hairline: #9cc4ff24;
  --font-size: 14px;
  --font-heading: "Iowan Old Style", "Palatino Linotype", Palatino, Georgia, "Liberation Serif", serif;
  --radius: 10px;
  color-scheme: dark;
}

html, body { background: var(--night) }

/* The machine is always dark, so these colors have no light versions. */
.machine {
  --popover: #142247;
  --card: #142247;
  --secondary: #1e2f5c;
  --muted: #1e2f5c;
  --accent: #1e2f5c;
  outline: none;
  min-height: 100dvh;
  padding: 0.75rem 1.25rem 1rem;
  background: radial-gradient(120% 90% at 50% 0, #101f47, var(--night) 75%);
}

.machine > header {
  display: flex;
  flex-wrap: wrap;
  gap: 0.5rem 1rem;
  align-items: center;
  justify-content: space-between;
  margin-bottom: 0.75rem;
}

.toolbar { --gap: 0 }

h1 { font-size: 1.6rem; font-weight: 400; line-height: 1.1; letter-spacing: 0.01em }
h2 { margin: 0; font-family: var(--font-heading); font-size: 1.25rem; font-weight: 400 }
dialog.confirm h2 { margin-bottom: 1rem }
dialog.confirm p { overflow: hidden; text-overflow: ellipsis }

main {
  display: grid;
  grid-template: "ornaments stage listening" / 21rem minmax(0, 1fr) 18rem;
  gap: 0.75rem;
  align-items: start;
}

.stage { position: sticky; top: 0; grid-area: stage }
.listening { display: grid; grid-area: listening; gap: 0.6rem }

/* They're always in sight, and move nothing that's being dragged. */
.warnings { position: sticky; bottom: 0.75rem; max-width: 34rem; margin-inline: auto }
.warnings > .alert { margin: 0.75rem 0 0 }
.warnings > .danger { border: 1px solid #fb8a94; background: #4a1526 }

.panel {
  display: grid;
  grid-template-columns: minmax(0, 1fr);
  gap: 0.6rem;
  padding: 0.75rem 0.9rem 0.9rem;
  border: 1px solid var(--hairline);
  border-radius: 14px;
  background: var(--panel);
}

.panel > header { display: flex; align-items: center; justify-content: space-between; margin: 0 }

select, input:not([type]) { background-color: var(--well) }
small, hgroup p { color: #a3b4d6 }

@media (width >= 1700px) {
  :root { --font-size: 16px }
  main { grid-template-columns: 26rem minmax(0, 1fr) 23rem }
}

@media (width < 1150px) {
  main {
    grid-template: "stage stage" "ornaments listening" / minmax(0, 26rem) minmax(0, 26rem);
    justify-content: center;
  }

  .stage { position: relative }
}

@media (width < 680px) {
  .machine { padding-inline: 0.6rem }
  main { grid-template: "stage" "ornaments" "listening" / minmax(0, 28rem) }
}
