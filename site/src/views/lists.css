.job-fields {
  display: flex;
  flex-wrap: wrap;
  gap: 0.75rem 1rem;
  align-items: start;
}

.job-fields > * { flex: 0 1 14rem; min-width: 0 }
.job-fields > label { flex-basis: 22rem }
.job-fields details { flex-basis: 100% }
.job-fields details ul { max-width: 60rem }

.sides {
  display: grid;
  grid-template-columns: repeat(auto-fit, minmax(min(100%, 32rem), 1fr));
  gap: 1.25rem;
  align-items: start;
}

.sides > section {
  min-width: 0;
  border-top: 4px solid var(--side);
  --code-min-height: 19rem;
  --code-max-height: 19rem;
}

.name-row { align-items: end }
.name-row label { flex: 1 }
.problems { display: block; margin: 0; list-style: none }
