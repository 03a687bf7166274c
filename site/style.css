@import "stet/look";

@palette { color: #e9b665; gray: warm }

:root {
  --cabinet: #120f0b;
  --brass: #e9b665;
  --phosphor: #9ff5d0;
  --knob: linear-gradient(90deg, #cdbb9a, #fff4dc 42%, #b8542e 42% 58%, #fff4dc 58%, #cdbb9a);
  --font-heading: "Iowan Old Style", "Palatino Linotype", Palatino, Georgia, serif;
  --engraved: 600 0.75rem var(--font-sans);
}

body {
  background: var(--cabinet);
}

.radio {
  display: grid;
  grid-template: auto minmax(0, 1fr) / minmax(0, 1fr);
  gap: 1rem;
  max-width: 100rem;
  margin-inline: auto;
  padding: 1rem 1.25rem;
  background: none;
}

.masthead {
  display: flex;
  flex-wrap: wrap;
  gap: 0.75rem 1.5rem;
  align-items: center;
  justify-content: space-between;
}

h1 {
  font-size: 1.7rem;
  font-weight: 400;
  font-style: italic;
  letter-spacing: 0;
  color: var(--brass);
}

main {
  display: grid;
  grid-template-columns: minmax(0, 1fr);
  gap: 0.75rem 1.25rem;
}

/* On a narrow window the screen stays at the top, so it's in sight while the dials are moved. */
.stage {
  display: contents;
}

.screen {
  position: sticky;
  top: 0;
  z-index: 2;
  display: grid;
  grid-template-columns: min(100%, 42svh);
  gap: 0.5rem;
  justify-content: center;
  margin-inline: -1.25rem;
  padding: 0.5rem 1.25rem;
  background: var(--cabinet);
}

.finds {
  display: flex;
  flex-direction: column;
  gap: 0.75rem;
}

.finds > :first-child {
  flex: 1;
}

.panel {
  display: flex;
  flex-direction: column;
  gap: 0.7rem;
  padding: 1rem 1.1rem;
  border: 1px solid #e9b66522;
  border-radius: 0.9rem;
  background: #17130fcc;
}

.panel > header h2 {
  font: var(--engraved);
  letter-spacing: 0.14em;
  text-transform: uppercase;
  color: var(--brass);
}

.panel > header p {
  margin: 0.25rem 0 0;
  font-size: 0.85rem;
  color: var(--muted-foreground);
}

dialog.editor {
  width: min(52rem, 100vw - 1.5rem);
  max-width: none;
}

dialog.help {
  width: min(36rem, 100vw - 1.5rem);
  max-width: none;
}

.skipped td {
  white-space: normal;
  overflow-wrap: anywhere;
}

/* A message can have a station's name in it. */
.toast {
  overflow-wrap: anywhere;
}

/* With room enough, the whole set fits the window, and the panels scroll by themselves. */
@media (min-width: 62rem) {
  body {
    background: radial-gradient(ellipse at 50% 40%, #241d15, var(--cabinet) 75%);
  }

  .radio {
    height: 100dvh;
    min-height: 36rem;
  }

  main {
    grid-template: "dials stage stations" minmax(0, 1fr) / minmax(15rem, 19rem) minmax(26rem, 1fr) minmax(16rem, 21rem);
  }

  .stage {
    grid-area: stage;
    display: grid;
    gap: 0.8rem;
    place-self: center;
    width: min(100%, max(100dvh - 16.5rem, 20rem));
  }

  .screen {
    display: contents;
  }

  .panel {
    overflow-y: auto;
  }
}
