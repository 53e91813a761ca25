.results { display: grid; gap: 0.8rem }
.results > button { justify-self: center }
.cards { display: grid; grid-template-columns: repeat(auto-fill, minmax(15rem, 1fr)); gap: 0.9rem }
.result { display: flex; flex-direction: column; gap: 0.55rem }
h3 { font-size: 1.35rem }
ul { flex: 1; margin: 0.4rem 0 0; padding-left: 1.1rem; overflow-wrap: anywhere }
li + li { margin-top: 0.2rem }
li::marker { color: var(--primary-text) }
.undecided { text-align: center }
.left-out { overflow-wrap: anywhere }
