.trips { display: grid; grid-template-columns: minmax(0, 1fr); gap: 0.3rem; padding-top: 0.4rem; outline: none }
ol { margin: 0; padding: 0; list-style: none }
li { display: flex; gap: 0.4rem; align-items: center; margin: 0 }

.choice {
  display: flex;
  flex: 1;
  gap: 0.6rem;
  min-width: 0;
  padding: 0.25rem 0.4rem;
  border-inline-start: 3px solid var(--rule);
  font-size: 0.8rem;
  text-align: start;
  white-space: nowrap;
}

.choice[aria-pressed="true"] { border-color: var(--tow); background: var(--paper-shade); color: var(--ink) }
b { color: var(--tow) }
.cargo { flex: 1; overflow: hidden; text-overflow: ellipsis }

form { flex-wrap: nowrap; white-space: nowrap }
select { flex: 1; width: 0; min-width: 0; max-width: 16rem }
