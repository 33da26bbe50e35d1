ul { margin: 0 -.6rem; padding: 0; list-style: none; outline: none }
li { margin: 0; border: 1px solid transparent; border-radius: var(--radius) }
li.open { border-color: var(--border); background: var(--card) }
li > button { display: flex; align-items: center; gap: .6rem; width: 100%; padding: .5rem .6rem; text-align: start }
li > button span { flex: 1; min-width: 0; font-weight: 600; overflow-wrap: anywhere }
