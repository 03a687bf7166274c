.row {
  max-width: 100%;
}

.segmented {
  flex-wrap: wrap;
  max-width: 100%;
}

.own {
  display: block;
  flex: none;
  max-width: 10rem;
  overflow: hidden;
  text-overflow: ellipsis;
  white-space: nowrap;
}

.count {
  display: grid;
  grid-template-columns: minmax(0, 1fr) auto;
  align-items: center;
  justify-items: start;
  padding-bottom: 0.6rem;
  border-bottom: 1px solid #ffffff14;
}

.count h2 {
  grid-column: 1 / -1;
  font: italic 1.25rem var(--font-heading);
  overflow-wrap: anywhere;
}

.count small {
  margin-inline-start: 0.3rem;
  font: 0.75rem var(--font-sans);
  color: var(--muted-foreground);
}
