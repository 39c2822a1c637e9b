.board {
  display: grid;
  grid-template-columns: minmax(0, 5fr) minmax(0, 4fr) minmax(0, 5fr);
  padding: 1rem;
  border: 1px solid var(--border);
  border-radius: calc(var(--radius) * 1.5);
  background: radial-gradient(#ffffff12 1px, transparent 1px) 0 0 / 20px 20px, var(--night);
  color: var(--foreground);
}

h2 { margin: 0 0 0.5rem; color: var(--side); font-size: 0.95rem; overflow-wrap: anywhere }
h2.side-host { grid-column: 3; text-align: end }

/* Every row has the same height, since the wires' ends are worked out from that. */
.jacks { grid-row: 2; margin: 0; padding: 0; list-style: none }
.jacks.side-host { grid-column: 3 }
.jacks li { height: 2.5rem; margin: 0; padding-block: 0.15rem }

.jack {
  display: flex;
  align-items: center;
  justify-content: start;
  gap: 0.45rem;
  width: 100%;
  height: 100%;
  padding-inline: 0.5rem;
  border: 0 solid var(--link, #57534e);
  border-radius: 0.3rem;
  background: #2b2724;
}

.jack:hover { background: #3a3531 }
.jack[aria-pressed="true"] { background: #4a433e; box-shadow: 0 0 0 1.5px var(--side) }
.side-visitors .jack { border-right-width: 4px }
.side-host .jack { border-left-width: 4px }
.unpaired .jack { color: var(--muted-foreground) }

.slot {
  flex: none;
  min-width: 2ch;
  color: var(--muted-foreground);
  font: 0.8rem var(--figures);
  text-align: end;
}

.name {
  overflow: hidden;
  font-size: 0.85rem;
  font-weight: 600;
  text-overflow: ellipsis;
  white-space: nowrap;
}

.jack :global(svg) { flex: none; width: 0.8rem; height: 0.8rem }
.figure { margin-inline-start: auto; color: var(--muted-foreground); font: 0.75rem var(--figures) }

/* The drawing takes the rows' height, and adds none of its own. */
.wires { grid-area: 2 / 2; width: 100%; height: 0; min-height: 100% }
.line { fill: none; stroke: var(--link); stroke-width: 2.5; vector-effect: non-scaling-stroke }

.halo {
  fill: none;
  stroke: var(--link);
  stroke-opacity: 0;
  stroke-width: 14;
  vector-effect: non-scaling-stroke;
  cursor: pointer;
}

.wire:hover .halo, .focused .halo { stroke-opacity: 0.25 }
.line, .arrow { pointer-events: none }
.arrow { fill: var(--link) }
.one-way .line { stroke-dasharray: 9 5 }
.no-link .line, .listening .line { stroke-dasharray: 0.1 6; stroke-linecap: round }

@media (prefers-reduced-motion: no-preference) {
  .one-way .line { animation: flow 0.9s linear 8 }
  .one-way.leftward .line { animation-direction: reverse }
}

@keyframes flow { to { stroke-dashoffset: -14 } }

.legend {
  display: flex;
  flex-wrap: wrap;
  grid-column: 1 / -1;
  justify-content: center;
  gap: 0.25rem 1.5rem;
  margin: 0.9rem 0 0;
  padding: 0;
  color: var(--muted-foreground);
  font-size: 0.8rem;
}

.hint {
  grid-column: 1 / -1;
  margin: 0.25rem 0 0;
  color: var(--muted-foreground);
  font-size: 0.8rem;
  text-align: center;
}

.legend li { display: flex; align-items: center; gap: 0.5rem; margin: 0 }
.legend li::before { content: ""; width: 1.6rem; border-top: 3px solid var(--link) }
.legend .one-way::before { border-top-style: dashed }
.legend :is(.no-link, .listening)::before { border-top-style: dotted }

@media (max-width: 40rem) {
  .board { grid-template-columns: minmax(0, 2fr) minmax(0, 1fr) minmax(0, 2fr); padding: 0.6rem }
  .jack { gap: 0.3rem; padding-inline: 0.25rem }
  .name { font-size: 0.72rem }
  .figure { display: none }
}
