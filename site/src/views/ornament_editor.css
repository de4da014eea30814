.editor { display: grid; gap: 0.6rem; padding-top: 0.75rem; border-top: 1px solid var(--hairline) }

.line { display: flex; gap: 0.4rem; align-items: center; min-width: 0 }
.line :is(input, select) { flex: 1; width: 0 }
.range select:last-child { flex: 1.8 }

.hint { flex: 1; font-size: 0.78rem; line-height: 1.2 }
.unused { color: var(--gold); font-size: 0.8rem }

.examined { margin-bottom: 0.4rem }
.winners { display: flex; gap: 2px; margin: 0 0 0.5rem; padding: 0; list-style: none }

.winners li {
  flex: 1;
  margin: 0;
  border-radius: 4px;
  background: #ffffff12;
  font-size: 0.72rem;
  line-height: 1.3rem;
  text-align: center;
  cursor: default;
}

.winners .won { color: var(--night); font-weight: 600 }
.winners .fits { box-shadow: 0 2px var(--panel), 0 4px #fff }

.legend { display: flex; justify-content: space-between; font-size: 0.72rem }
