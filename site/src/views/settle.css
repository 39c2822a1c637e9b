.bench { display: grid; grid-template-columns: minmax(0, 1fr); gap: 1.5rem; align-items: start }

@media (min-width: 60rem) {
  .bench { grid-template-columns: minmax(0, 1fr) 27rem }
}
