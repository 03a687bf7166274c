.nothing {
  margin: auto;
  padding: 1.5rem 0.5rem;
  text-align: center;
  color: var(--muted-foreground);
}

.nothing :global(svg) {
  width: 2.5rem;
  height: 2.5rem;
  margin-inline: auto;
  stroke-width: 1.1;
  color: var(--brass);
}

.nothing p {
  margin: 0.5rem 0 0;
}

.nothing p:first-of-type {
  color: var(--foreground);
}

[role="status"] {
  display: contents;
}

#hidden,
#barred {
  margin: 0;
  font-size: 0.85rem;
  color: #f0a884;
  overflow-wrap: anywhere;
}

article {
  display: grid;
  flex: none;
  grid-template-columns: 5rem minmax(0, 1fr) auto;
  gap: 0.5rem 0.7rem;
  align-items: start;
  padding: 0.7rem;
  border: 1px solid transparent;
  border-radius: 0.7rem;
  background: #ffffff08;
  transition: border-color 0.3s;
}

article.tuned {
  border-color: #9ff5d077;
}

@media (prefers-reduced-motion: no-preference) {
  article {
    animation: arrive 0.5s ease-out;
  }
}

@keyframes arrive {
  from {
    opacity: 0;
    translate: -1.5rem 0;
  }
}

.picture {
  padding: 0;
  border-radius: 50%;
  background: radial-gradient(closest-side, #0c2620, #040c0a);
  box-shadow: 0 0 0 1px #6b5330;
  cursor: pointer;
}

.picture:hover {
  box-shadow: 0 0 0 2px var(--brass);
}

canvas {
  display: block;
  width: 5rem;
  height: 5rem;
}

.about {
  align-self: center;
}

input {
  width: 100%;
  min-height: 0;
  height: 1.8rem;
  margin-inline-start: -0.3rem;
  padding: 0 0.3rem;
  background: none;
  box-shadow: none;
  font: italic 1.15rem var(--font-heading);
  text-overflow: ellipsis;
}

input:not(:hover, :focus) {
  border-color: transparent;
}

.about p {
  margin: 0;
  font-size: 0.8rem;
  color: var(--muted-foreground);
}

.score b {
  color: var(--phosphor);
}

.about .doubt {
  color: #f0a884;
}

.keep {
  grid-column: 1 / -1;
  color: var(--brass);
}

.recipe,
dl {
  grid-column: 1 / -1;
  display: grid;
  gap: 0.1rem 0.6rem;
  margin: 0;
  padding: 0;
  font-size: 0.8rem;
}

li {
  display: grid;
  grid-template-columns: 42% 1fr 2.2rem;
  gap: 0.5rem;
  align-items: center;
  margin: 0;
}

.column {
  display: flex;
  gap: 0.3rem;
  align-items: baseline;
}

.column small {
  flex: none;
  font-size: 0.7rem;
  color: var(--brass);
}

li > :first-child,
.column span {
  overflow: hidden;
  text-overflow: ellipsis;
  white-space: nowrap;
}

li > :last-child {
  font-variant-numeric: tabular-nums;
  text-align: end;
}

.bar {
  height: 0.4rem;
  border-radius: 0.2rem;
  background: var(--brass);
}

dl {
  grid-template-columns: auto minmax(0, 1fr);
  padding-top: 0.5rem;
  border-top: 1px solid #ffffff14;
  overflow-wrap: anywhere;
}

dt {
  text-transform: capitalize;
}

dd {
  display: flex;
  flex-wrap: wrap;
  gap: 0 0.5rem;
  margin: 0;
}

.aside {
  grid-column: 1 / -1;
  margin: 0;
  font-size: 0.72rem;
  color: var(--muted-foreground);
}
