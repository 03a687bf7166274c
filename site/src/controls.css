.controls {
  display: flex;
  flex-wrap: wrap;
  gap: 0.5rem;
  align-items: center;
  justify-content: center;
}

button {
  border-radius: 2rem;
}

.seek {
  min-width: 7.5rem;
  min-height: 2.7rem;
  font-size: 1.05rem;
  box-shadow: 0 0 1.4rem #e9b66538;
}

[aria-pressed="true"] {
  background: #9ff5d01c;
  color: var(--phosphor);
}

/* There's room for two lines, so that a long report doesn't move the screen. */
#report {
  min-height: 2lh;
  margin: 0;
  font-size: 0.87rem;
  line-height: 1.3;
  text-align: center;
  overflow-wrap: anywhere;
  color: var(--muted-foreground);
}
