// This follows each probe's own code, which defines `check`. It has the helpers that probes share,
// and then runs `check` and posts its verdict.

const control = label => document.querySelector(`[aria-label="${label}"]`);
const button = text => [...document.querySelectorAll("button")].find(it => it.innerText === text);

// Waits until the page has been drawn again.
const frame = () => new Promise(done => requestAnimationFrame(() => setTimeout(done)));

// The first ornament's name in each snowflake that's stored, from the oldest.
const stored = () => JSON.parse(localStorage.shelf).designs.map(it => it.ornaments[0].name);

function expect(what, isSo) {
  if (!isSo) throw `expected ${what}`;
}

async function until(what, condition) {
  for (let tries = 0; !condition(); tries++) {
    if (tries === 600) throw `never got ${what}`;
    await new Promise(done => setTimeout(done, 50));
  }
}

function setSlowNote(tenths) {
  control("Slow note").value = tenths;
  control("Slow note").dispatchEvent(new Event("input", { bubbles: true }));
}

// The best of several tries, in milliseconds, since the machine may be busy.
async function timeToDraw(step, undo = () => {}) {
  const times = [];
  for (let turn = 0; turn < 10; turn++) {
    await frame();
    const start = performance.now();
    step(turn);
    await frame();
    times.push(performance.now() - start);
    undo();
  }
  return Math.min(...times);
}

async function expectQuickDrag() {
  const dragging = await timeToDraw(turn => setSlowNote(20 + turn));
  expect(`a quick drag, not ${dragging} ms a step`, dragging < 100);
}

until("the page", () => control("Play"))
  .then(check)
  .then(() => "ok", String)
  .then(body => fetch("/verdict", { method: "POST", body }));
