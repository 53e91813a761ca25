.ratio { display: grid; gap: 0.2rem; align-content: start }
.figure { display: flex; align-items: baseline; gap: 0.4rem; margin: 0; font-variant-numeric: tabular-nums }
.figure span { flex: 1 }
.figure b { color: var(--measure) }
.figure small { width: 2.2rem; text-align: end; color: var(--muted-foreground) }
.large .figure { font-weight: 600 }
.large .figure b { font-size: 1.3rem; line-height: 1.2 }
.sources { color: var(--muted-foreground); overflow-wrap: anywhere }

.bar { position: relative; display: flex; height: 7px; border-radius: 3px; background: var(--secondary) }
.large .bar { height: 14px }
.bar i { background: var(--measure); border-radius: 3px; transition: width 0.3s }
.bar i + i { opacity: 0.65; border-left: 1px solid var(--card) }
.bar i + i + i { opacity: 0.4 }
.tick { position: absolute; top: -3px; bottom: -3px; width: 2px; background: var(--foreground) }

/* A flagged line could fill any amount of the rest. */
.bar.open { background: repeating-linear-gradient(135deg, var(--measure) 0 1px, transparent 1px 6px) }
