@import "stet/look";

@palette { color: #c2410c; gray: warm; buttons: ink }

:root {
  --radius: 0.5rem;
  --font-size: 15px;
  --figures: ui-monospace, "SF Mono", Menlo, Consolas, "Liberation Mono", monospace;
  --paper: light-dark(#f5f2ed, #141210);
  --night: #1b1816;
  --ember: #fb923c;
  --good: light-dark(#15803d, #4ade80);
  --partial: light-dark(#a15c07, #fbbf24);
  --bad: light-dark(#c81e1e, #f87171);
}

body { background: var(--paper) }

main {
  display: grid;
  grid-template-columns: minmax(0, 1fr);
  gap: 1rem;
  max-width: 82rem;
  margin-inline: auto;
  padding: 1rem clamp(0.75rem, 2vw, 1.5rem) 4rem;
}

/* Each agency keeps one color wherever it appears. */
.side-visitors { --side: light-dark(#0369a1, #7dd3fc) }
.side-host { --side: light-dark(#7e22ce, #d8b4fe) }

.masthead {
  display: flex;
  flex-wrap: wrap;
  align-items: center;
  justify-content: space-between;
  gap: 0.25rem 2rem;
  padding: 0.6rem max(clamp(0.75rem, 2vw, 1.5rem), 50% - 39.5rem);
  background: var(--night);
  color: var(--foreground);
}

.masthead h1 { display: flex; align-items: center; gap: 0.6rem; margin: 0; font-size: 1.1rem }
.masthead h1 svg { color: var(--ember) }

.example-notice {
  display: flex;
  flex-wrap: wrap;
  align-items: center;
  justify-content: space-between;
  gap: 0.5rem 1rem;
  margin: 0;
  padding: 0.4rem 0.5rem 0.4rem 0.9rem;
  border-radius: var(--radius);
  background: light-dark(#ffedd5, #3a2414);
}

.dense :is(th, td) { height: auto; padding: 0.35rem 0.55rem }
.preview { max-height: 36rem }

/* So does each state of a link. */
.two-way { --link: var(--good) }
.one-way { --link: var(--partial) }
.no-link { --link: var(--bad) }
.listening { --link: var(--muted-foreground) }

.verdict { color: var(--link); font-weight: 600 }
.figures { font: 0.8rem/1.5 var(--figures) }

.step { display: grid; grid-template-columns: minmax(0, 1fr); gap: 1rem; margin: 0; padding: 0 }
.card h2 { margin: 0; font-size: 1.05rem }

.masthead [role="tablist"] {
  gap: 1.5rem;
  margin: 0;
  border: 0;
  box-shadow: none;
  counter-reset: step;
}

.masthead [role="tab"] { gap: 0.45rem; counter-increment: step }

.masthead [role="tab"]::before {
  content: counter(step) / "";
  width: 1.3rem;
  border-radius: 50%;
  background: #ffffff1f;
  font-size: 0.75rem;
  line-height: 1.3rem;
  text-align: center;
}

.masthead [role="tab"][aria-selected="true"]::before {
  background: var(--ember);
  color: var(--night);
}

@page { margin: 0.5in }

@media print {
  html { font-size: 14px }
  html, body { background: white }
  main, .step { display: block; padding: 0 }
  .screen-only, .next-step { display: none }
}
