.map { margin: 0; padding-block: 0.7rem; overflow: clip }
figcaption { display: flex; flex-wrap: wrap; align-items: center; gap: 0.3rem 1rem; margin: 0 }
.note { flex: 1 1 12rem }

.is-yours { --dot: var(--foreground) }
.is-result { --dot: light-dark(#d9820b, #f3b23e) }
.is-other { --dot: light-dark(#c9c2b5, #5f584e) }
.key { min-width: 0; overflow-wrap: anywhere }
.key::before { content: "● "; color: var(--dot) }

.field { position: relative; height: 16rem; margin: 0.9rem 1rem 1.4rem 2.6rem }
.field > *, .field small { position: absolute; white-space: nowrap }
.field small { color: var(--muted-foreground); font-size: 0.72rem }
.tick-across { top: 0; bottom: 0; border-left: 1px solid var(--secondary) }
.tick-across small { top: 100%; translate: -50% 0.3rem }
.tick-up { left: 0; right: 0; border-top: 1px solid var(--secondary) }
.tick-up small { right: 100%; translate: -0.4rem -50% }
.axis-up { top: 0.15rem; left: 0.4rem; color: var(--measure) }
.axis-across { bottom: 0.15rem; right: 0.4rem; color: var(--measure) }

.dot { width: 6px; height: 6px; margin: -3px; border-radius: 50%; background: var(--dot); cursor: pointer }
.dot:hover { box-shadow: 0 0 0 3px var(--dot) }
.dot:has(.name) { z-index: 1 }

.name {
  position: absolute;
  margin: 3px;
  width: max-content;
  max-width: 11rem;
  padding: 0 0.25rem;
  border-radius: 4px;
  background: color-mix(in srgb, var(--card) 80%, transparent);
  font-size: 0.75rem;
  line-height: 1.2;
  text-align: center;
  white-space: normal;
  overflow-wrap: anywhere;
  pointer-events: none;
}
.name.unplaced { visibility: hidden }
.leader { position: absolute; left: 3px; top: 3px; border-top: 1px solid var(--muted-foreground); transform-origin: 0 0; pointer-events: none }

@media (prefers-reduced-motion: no-preference) {
  .dot { transition: left 0.9s, bottom 0.9s, translate 0.9s, background-color 0.3s }
}

@media (max-width: 40rem) {
  .is-result .name { display: none }
  .name { max-width: 6.5rem }
}
