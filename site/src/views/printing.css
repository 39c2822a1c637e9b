select { width: auto }

@media screen {
  .printouts { display: grid; grid-template-columns: minmax(0, 1fr); gap: 1.5rem; align-items: start }
  .spare { display: none }
}

@media screen and (min-width: 68rem) {
  .printouts { grid-template-columns: minmax(0, 1fr) 25rem }
}

@media print {
  .cards { display: grid; grid-template-columns: 1fr 1fr; gap: 0.2in; break-before: page }
  .cards > div { min-width: 0; break-inside: avoid }
}
