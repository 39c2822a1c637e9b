.totals {
  display: flex;
  flex-wrap: wrap;
  gap: 0.25rem 2.25rem;
  margin: 0;
  padding: 0;
  list-style: none;
}

.totals li { margin: 0 }

.totals strong {
  margin-inline-end: 0.15rem;
  color: var(--link, inherit);
  font-size: 1.6rem;
  letter-spacing: -0.02em;
}

.comparison {
  display: grid;
  grid-template-columns: minmax(0, 1fr);
  gap: 1.25rem;
  align-items: start;
}

@media (min-width: 64rem) {
  .comparison { grid-template-columns: minmax(0, 4fr) minmax(0, 3fr) }
  .comparison aside { position: sticky; top: 1rem; grid-area: 1 / 2 / 3 }
}
