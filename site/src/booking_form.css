form { display: grid; grid-template-columns: repeat(2, minmax(0, 1fr)); gap: 0.7rem 1rem; max-width: none }
form > * { margin: 0 }
label input:not([type="range"]), label select { width: 100%; height: 2.2rem }
p, footer { grid-column: 1 / -1 }
p { padding: 0.4rem 0.7rem; border: 2px solid; overflow-wrap: anywhere }
footer { display: flex; gap: 0.5rem; justify-content: end }
