.halves { display: grid; grid-template-columns: repeat(auto-fit, minmax(17rem, 1fr)); gap: 1.5rem; align-items: start }
textarea { min-height: 14rem; max-height: 20rem }

.readings { list-style: none; margin: 0; padding: 0; max-height: 26rem; overflow-y: auto }
.readings li { display: flex; flex-wrap: wrap; justify-content: space-between; gap: 0 1rem; margin: 0; padding: 0.35rem 0.6rem }
.readings li + li { border-top: 1px solid var(--border) }
.readings .flagged { background: var(--warning-soft); border-radius: 8px }
.written { color: var(--muted-foreground); overflow-wrap: anywhere }

.settle { display: grid; grid-template-columns: 5rem minmax(0, 1fr) auto; gap: 0.3rem; width: 100%; margin: 0.2rem 0 }
.settle p { grid-column: 1 / -1 }
.verdict { flex: 1 1 14rem; align-self: center; font-weight: 600 }
