.start { display: grid; gap: 1.05rem }
h2 { font-size: 1.6rem }
.flags, .left-out { overflow-wrap: anywhere }
.flags { display: block; padding: 0.6rem 0.8rem; border-radius: var(--radius); background: var(--warning-soft); text-align: start }
.left-out { margin: 0 }
.flags u { white-space: nowrap }
.wish { display: grid; gap: 0.45rem }
.leans { display: grid; grid-template-columns: 1fr auto 1fr; gap: 0.3rem }
.leans button { border-radius: 99px; min-height: 2.1rem }
.leans button[aria-pressed="true"]:not(.lean-either) {
  background: var(--measure);
  border-color: var(--measure);
  color: var(--card);
}
