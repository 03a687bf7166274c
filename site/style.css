@import "stet/look";

@palette { color: #e9b665; gray: warm }

:root {
  --brass: #e9b665;
  --phosphor: #9ff5d0;
  --knob: linear-gradient(90deg, #cdbb9a, #fff4dc 42%, #b8542e 42% 58%, #fff4dc 58%, #cdbb9a);
  --font-heading: "Iowan Old Style", "Palatino Linotype", Palatino, Georgia, serif;
  --engraved: 600 0.75rem var(--font-sans);
}

body {
  background: radial-gradient(ellipse at 50% 40%, #241d15, #100d0a 75%) fixed;
}

.radio {
  display: grid;
  grid-template-rows: auto minmax(0, 1fr);
  gap: 1rem;
  max-width: 100rem;
  margin-inline: auto;
  padding: 1rem 1.25rem;
  background: none;
}

.masthead {
  display: flex;
  flex-wrap: wrap;
  gap: 0.75rem 1.5rem;
  align-items: center;
  justify-content: space-between;
}

h1 {
  font-size: 1.7rem;
  font-weight: 400;
  font-style: italic;
  letter-spacing: 0;
  color: var(--brass);
}

main {
  display: grid;
  grid-template-columns: minmax(0, 1fr);
  gap: 1.25rem;
}

.stage {
  display: flex;
  flex-direction: column;
  gap: 0.8rem;
  justify-self: center;
  width: min(100%, 34rem);
}

.finds {
  display: flex;
  flex-direction: column;
  gap: 0.75rem;
}

.finds > :first-child {
  flex: 1;
}

.panel {
  display: flex;
  flex-direction: column;
  gap: 0.7rem;
  padding: 1rem 1.1rem;
  border: 1px solid #e9b66522;
  border-radius: 0.9rem;
  background: #17130fcc;
}

.panel > header h2 {
  font: var(--engraved);
  letter-spacing: 0.14em;
  text-transform: uppercase;
  color: var(--brass);
}

.panel > header p {
  margin: 0.25rem 0 0;
  font-size: 0.85rem;
  color: var(--muted-foreground);
}

dialog.editor {
  width: min(52rem, 100vw - 1.5rem);
  max-width: none;
}

dialog.help {
  width: min(36rem, 100vw - 1.5rem);
  max-width: none;
}

.skipped td {
  white-space: normal;
  overflow-wrap: anywhere;
}

/* With room enough, the whole set fits the window, and the panels scroll by themselves. */
@media (min-width: 62rem) {
  .radio {
    height: 100dvh;
    min-height: 36rem;
  }

  main {
    grid-template: "dials stage stations" minmax(0, 1fr) / minmax(15rem, 19rem) minmax(26rem, 1fr) minmax(16rem, 21rem);
  }

  .stage {
    grid-area: stage;
    align-self: center;
    width: min(100%, max(100dvh - 16.5rem, 20rem));
  }

  .panel {
    overflow-y: auto;
  }
}
