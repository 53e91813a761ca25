.page { max-width: 84rem; margin: 0 auto; padding: 1.25rem clamp(0.75rem, 2.5vw, 2rem) 3rem }

header { display: flex; flex-wrap: wrap; align-items: center; gap: 0.9rem; margin-bottom: 1.2rem }
hgroup { flex: 1 1 14rem }
h1 { font-size: clamp(1.4rem, 3vw, 2rem); line-height: 1.1 }
.tally b { color: var(--foreground) }

.logo {
  display: grid;
  place-items: center;
  width: 3.3rem;
  height: 3.3rem;
  border-radius: 50%;
  background: var(--banana);
  color: #4a2c0c;
}
.logo :global(svg) { width: 1.8rem; height: 1.8rem }

.finder { display: grid; grid-template-columns: 21rem minmax(0, 1fr); gap: 1.25rem; align-items: start }
.found { display: grid; grid-template-columns: minmax(0, 1fr); gap: 1.25rem }

@media (max-width: 52rem) {
  .finder { grid-template-columns: minmax(0, 1fr) }

  /* On a phone, the results come straight after the buttons that change them. */
  .found :global(.map) { order: 1 }
}
