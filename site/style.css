@import "stet/look";

@palette { color: #c2410c; gray: warm; buttons: ink }

:root {
  --radius: 0.5rem;
  --font-size: 15px;
  --figures: ui-monospace, "SF Mono", Menlo, Consolas, "Liberation Mono", monospace;
  --paper: light-dark(#f5f2ed, #141210);
  --night: #1b1816;
  --ember: #fb923c;
}

body { background: var(--paper) }

main {
  display: grid;
  grid-template-columns: minmax(0, 1fr);
  gap: 1rem;
  max-width: 82rem;
  margin-inline: auto;
  padding: 1rem clamp(0.75rem, 2vw, 1.5rem) 4rem;
}

/* Each agency keeps one color wherever it appears. */
.side-visitors { --side: light-dark(#0369a1, #7dd3fc) }
.side-host { --side: light-dark(#7e22ce, #d8b4fe) }

.masthead {
  display: flex;
  flex-wrap: wrap;
  align-items: center;
  justify-content: space-between;
  gap: 0.25rem 2rem;
  padding: 0.6rem max(clamp(0.75rem, 2vw, 1.5rem), 50% - 39.5rem);
  background: var(--night);
  color: var(--foreground);
}

.masthead h1 { display: flex; align-items: center; gap: 0.6rem; margin: 0; font-size: 1.1rem }
.masthead h1 svg { color: var(--ember) }

.example-notice {
  display: flex;
  flex-wrap: wrap;
  align-items: center;
  justify-content: space-between;
  gap: 0.5rem 1rem;
  margin: 0;
  padding: 0.4rem 0.5rem 0.4rem 0.9rem;
  border-radius: var(--radius);
  background: light-dark(#ffedd5, #3a2414);
}

.dense :is(th, td) { height: auto; padding: 0.35rem 0.55rem }
.preview { max-height: 36rem }
