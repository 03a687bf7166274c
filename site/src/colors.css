section {
  flex: none;
}

header {
  display: flex;
  gap: 1rem;
  align-items: center;
  justify-content: space-between;
}

select {
  width: auto;
  min-width: 0;
}

.key {
  display: flex;
  flex-wrap: wrap;
  gap: 0.15rem 0.9rem;
  margin: 0;
  padding: 0;
  font-size: 0.85rem;
}

.key:empty {
  display: none;
}

li {
  display: flex;
  gap: 0.35rem;
  align-items: center;
  margin: 0;
  overflow-wrap: anywhere;
}

.swatch {
  flex: none;
  width: 0.6rem;
  height: 0.6rem;
  border-radius: 50%;
}
