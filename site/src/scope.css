.scope {
  position: relative;
  width: 100%;
  aspect-ratio: 1;
  border-radius: 50%;
  background:
    radial-gradient(circle at 36% 26%, #ffffff0b, transparent 42%),
    radial-gradient(closest-side, #0c2620, #071613 70%, #030a09 88.4%, #6b5330 88.8%, #1b1712 89.4%, #28211a 98.6%, #7a5f37 99.4%);
  box-shadow: 0 0.2rem 0.6rem #000a;
}

canvas {
  display: block;
  width: 100%;
  height: 100%;
  border-radius: 50%;
  cursor: grab;
  touch-action: none;
}

canvas:active {
  cursor: grabbing;
}

.label {
  position: absolute;
  top: 0;
  right: -0.5rem;
  max-width: 48%;
  max-height: 100%;
  padding: 0.55rem 0.75rem;
  overflow: hidden;
  border: 1px solid #e9b66544;
  border-radius: 0.6rem;
  background: #17130fe6;
  font-size: 0.78rem;
  line-height: 1.4;
  pointer-events: none;
}

.label.on-left {
  right: auto;
  left: -0.5rem;
}

.label h2 {
  margin: 0 0 0.2rem;
  font: var(--engraved);
  color: var(--brass);
}

dl {
  display: grid;
  grid-template-columns: auto auto;
  gap: 0 0.8rem;
  margin: 0;
}

dt,
dd {
  margin: 0;
  overflow: hidden;
  text-overflow: ellipsis;
  white-space: nowrap;
}

dd {
  text-align: end;
}

.meter {
  display: grid;
  grid-template-columns: auto 1fr 2.3rem;
  gap: 0.9rem;
  align-items: center;
  width: 100%;
}

#signal-name {
  font: var(--engraved);
  letter-spacing: 0.14em;
  text-transform: uppercase;
  color: var(--muted-foreground);
}

#strength {
  font-size: 1.35rem;
  font-variant-numeric: tabular-nums;
  line-height: 1;
  text-align: end;
  color: var(--phosphor);
}

.scale {
  position: relative;
  height: 0.9rem;
  background: #ffffff14;
  mask: linear-gradient(90deg, #000 62%, transparent 62%) 0 0 / 2% 100%;
}

.lit {
  height: 100%;
  background: var(--phosphor);
}
