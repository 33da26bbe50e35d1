.pad { display: grid; grid-template-columns: repeat(6, 1fr); gap: .35rem }
.pad button { grid-column: span 2; flex-direction: column; gap: .2rem; height: 3.9rem; padding: 0; touch-action: manipulation }
.pad button:nth-child(n + 7) { grid-column: span 3; flex-direction: row; gap: .5rem; height: 2.6rem }
ul { margin: 0 }
