#inspector { padding: .25rem .6rem .6rem }
.extensions { display: grid; grid-template-columns: repeat(4, 1fr); gap: .35rem }
.extensions span { grid-column: 1 / -1 }
