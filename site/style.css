@import "stet/look";

@palette { color: #8a4b16; gray: warm }

:root {
  --radius: 10px;
  --font-heading: "Iowan Old Style", Palatino, Georgia, serif;
  --paper: light-dark(#fbf6ea, #1b1713);
  --banana: light-dark(#f7d95c, #d9b63c);
  --sugar: light-dark(#b8365f, #f48fb0);
  --fat: light-dark(#96640a, #edb94d);
  --water: light-dark(#1f6f96, #72bfe4);
}

html, body { background: var(--paper) }

/* Each ratio has one color, wherever it's shown. */
.measure-sugar { --measure: var(--sugar) }
.measure-fat { --measure: var(--fat) }
.measure-water { --measure: var(--water) }

.panel {
  --background: var(--card);
  background: var(--card);
  border: 1px solid var(--border);
  border-radius: 14px;
  padding: 1.1rem 1.25rem;
  min-width: 0;
}

h2 { font-size: 1.45rem }
h2, h3 { font-family: var(--font-heading); overflow-wrap: anywhere }

dialog.roomy { width: min(56rem, 100vw - 1rem); max-width: none; margin-top: 4vh; max-height: 92vh }
dialog.roomy h2 { font-size: 1.6rem }
dialog.roomy header { display: flex; justify-content: space-between; align-items: start }
.ratios { display: grid; grid-template-columns: repeat(auto-fit, minmax(12rem, 1fr)); gap: 0.6rem 1.5rem }
