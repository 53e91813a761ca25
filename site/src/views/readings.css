.readings { list-style: none; margin: 0; padding: 0; max-height: 26rem; overflow-y: auto }
.readings li { display: flex; flex-wrap: wrap; justify-content: space-between; gap: 0 1rem; margin: 0; padding: 0.35rem 0.6rem }
.readings li + li { border-top: 1px solid var(--border) }
.readings .flagged { background: var(--warning-soft); border-radius: 8px }
.written { color: var(--muted-foreground); overflow-wrap: anywhere }

.settle { display: grid; grid-template-columns: 5rem minmax(0, 1fr) auto; gap: 0.3rem; width: 100%; margin: 0.2rem 0 }
.settle p { grid-column: 1 / -1; margin: 0 }
.settle .link { max-width: 100%; overflow-wrap: anywhere }
.badge { max-width: 100%; white-space: normal; overflow-wrap: anywhere }
.settle .row { --gap: 0.3rem 0.9rem }
.settle .offers { --gap: 0.3rem }
.offers button { max-width: 100%; border-color: var(--primary); background: var(--card); white-space: normal; overflow-wrap: anywhere }
.word { display: flex; flex-wrap: wrap; align-items: baseline; justify-content: end; gap: 0 0.5rem; width: 100% }
b { overflow-wrap: anywhere }
