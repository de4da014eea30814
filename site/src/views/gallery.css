.gallery { display: flex; flex-wrap: wrap; gap: 2px; justify-content: center; margin-top: 0.6rem }

button {
  display: grid;
  gap: 2px;
  justify-items: center;
  width: 4.35rem;
  padding: 0.3rem 0 0.2rem;
  border-radius: 10px;
  color: #a3b4d6;
  font-size: 0.75rem;
}

button:hover { background: #ffffff0d }
button[aria-pressed="true"] { background: #7dd3fc1c; color: #fff }

.emblem { display: grid; place-items: center; width: 2.7rem; height: 2.7rem; transition: rotate 0.5s }
button:hover > * { rotate: 60deg }

.dice { color: var(--gold); font-size: 1.5rem }
