ol {
  display: grid;
  gap: 0.55rem;
  margin: 0;
  padding: 0;
  list-style: none;
}

li,
.axes {
  display: grid;
  grid-template-columns: 1fr 1fr;
  gap: 0 1rem;
  margin: 0;
}

.axes {
  font-size: 0.8rem;
  text-align: center;
  color: var(--muted-foreground);
}

.title {
  grid-column: 1 / -1;
  display: flex;
  gap: 0.5rem;
  align-items: center;
  min-width: 0;
}

.index {
  flex: none;
  width: 1.25rem;
  border-radius: 50%;
  background: var(--brass);
  color: #17120b;
  font-size: 0.72rem;
  font-weight: 700;
  line-height: 1.25rem;
  text-align: center;
}

.name {
  overflow: hidden;
  text-overflow: ellipsis;
  white-space: nowrap;
}

label {
  display: flex;
  flex: none;
  gap: 0.4rem;
  align-items: center;
  min-height: 1.5rem;
  margin-inline-start: auto;
  font-size: 0.75rem;
  font-weight: 400;
}

.all {
  display: flex;
  flex-wrap: wrap;
  gap: 0.3rem 0.5rem;
  align-items: center;
  justify-content: space-between;
  font-size: 0.85rem;
}

.hint {
  min-height: 2lh;
  margin: 0;
  font-size: 0.85rem;
}

#suggestion {
  color: var(--phosphor);
}

[role="status"] {
  display: contents;
}

.switched-off {
  margin: 0;
  font-size: 0.85rem;
  color: #f0a884;
  overflow-wrap: anywhere;
}

.reason {
  grid-column: 1 / -1;
  margin: 0;
  font-size: 0.75rem;
  color: var(--muted-foreground);
}

/* The track is a tuning scale, with a longer mark where the column is out of the picture. */
input[type="range"] {
  appearance: none;
  width: 100%;
  min-width: 0;
  height: 1.75rem;
  margin: 0;
  cursor: ew-resize;
  touch-action: pan-y;
  background:
    linear-gradient(#9c8b70 0 0) center / 1px 60% no-repeat,
    linear-gradient(90deg, #594d3b 1px, transparent 1px) 0 50% / calc((100% - 1px) / 18) 26% repeat-x;
}

input::-webkit-slider-runnable-track {
  background: none;
}

input::-moz-range-track,
input::-moz-range-progress {
  background: none;
}

input::-webkit-slider-thumb {
  appearance: none;
  border-image: none;
  width: 0.7rem;
  height: 1.3rem;
  border-radius: 3px;
  background: var(--knob);
  box-shadow: 0 2px 5px #000;
}

input::-moz-range-thumb {
  width: 0.7rem;
  height: 1.3rem;
  border: 0;
  border-radius: 3px;
  background: var(--knob);
  box-shadow: 0 2px 5px #000;
}
