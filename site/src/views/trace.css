.pickers { display: grid; grid-template-columns: repeat(2, minmax(0, 1fr)); gap: 0.75rem }
.pickers label { color: var(--side); font-weight: 600 }
.pickers select { width: 100%; color: var(--foreground) }

.direction { display: grid; gap: 0.6rem; padding-top: 0.75rem; border-top: 1px solid var(--border) }
.direction h3 { margin: 0; font-size: 0.95rem; font-weight: 500 }
.direction h3 strong { color: var(--link); font-weight: 700 }
.direction p { margin: 0 }

.path { display: flex; margin: 0; padding: 0; overflow-x: auto; list-style: none }

.station {
  position: relative;
  flex: 1 0 6rem;
  margin: 0;
  font-size: 0.85rem;
  text-align: center;
  overflow-wrap: anywhere;
}

.station small {
  display: block;
  padding-inline: 0.2rem;
  color: var(--muted-foreground);
  font: 0.76rem/1.35 var(--figures);
}

.station b { display: block; color: var(--foreground); font-weight: inherit; white-space: nowrap }

.mast {
  display: grid;
  place-items: center;
  width: 2.2rem;
  height: 2.2rem;
  margin: 0 auto 0.2rem;
  border: 2px solid;
  border-radius: 50%;
  color: var(--side, var(--foreground));
}

/* Each station draws the hop that leads into it, from the edge of the station before. */
.station:not(.hop-start)::before {
  content: "";
  position: absolute;
  top: calc(1.1rem - 1px);
  right: calc(50% + 1.5rem);
  left: calc(-50% + 1.5rem);
  border-top: 3px dotted var(--hop);
}

.station::after {
  position: absolute;
  top: 0.35rem;
  left: -0.75rem;
  width: 1.5rem;
  background: var(--card);
  color: var(--hop);
  font-size: 1rem;
  font-weight: 700;
  line-height: 1.5rem;
}

.hop-passes { --hop: var(--good) }
.station.hop-passes::before { border-top-style: solid }
.hop-passes::after { content: "›››" / "" }
.hop-fails { --hop: var(--bad) }
.hop-fails::after { content: "✕" / "" }
.hop-unreached { --hop: var(--border) }
.hop-unreached .mast { opacity: 0.4 }
