form {
  display: grid;
  grid-template-columns: minmax(0, 1fr);
  gap: 0.9rem;
  max-width: none;
}

header p {
  margin: 0.3rem 0 0;
}

textarea {
  width: 100%;
  height: 11rem;
  field-sizing: fixed;
  font: 0.82rem/1.5 ui-monospace, monospace;
  tab-size: 14;
}

.row > input {
  width: 12rem;
}

fieldset {
  display: flex;
  flex-flow: row wrap;
  gap: 0.4rem 1.1rem;
}

small {
  display: inline;
}

#short-header {
  margin: 0;
}

#joined {
  max-height: 6rem;
  margin: 0;
  overflow-y: auto;
}

/* The verdict and the buttons stay in sight while the skipped rows scroll. */
footer {
  position: sticky;
  bottom: -1.5rem;
  z-index: 3;
  align-items: center;
  margin: 0 0 -1.5rem;
  padding-block: 0.8rem 1.2rem;
  background: var(--popover);
}

#preview {
  flex: 1 1 14rem;
  margin: 0;
}
