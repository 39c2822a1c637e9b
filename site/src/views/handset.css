.handset { position: relative; padding-top: 2.4rem }

/* These two are the antenna and the channel knob. */
.handset::before, .handset::after { content: ""; position: absolute }

.handset::before {
  top: 0;
  left: 2.5rem;
  width: 1.1rem;
  height: 2.5rem;
  border-radius: 0.55rem 0.55rem 0 0;
  background: #3a3531;
}

.handset::after {
  top: 1.2rem;
  right: 3rem;
  width: 3rem;
  height: 1.2rem;
  border-radius: 0.3rem 0.3rem 0 0;
  background: repeating-linear-gradient(90deg, #3a3531 0 4px, #57504a 4px 6px);
}

.case {
  position: relative;
  padding: 1rem;
  border: 3px solid #3a3531;
  border-radius: 1.5rem;
  background: var(--night);
  color: var(--foreground);
}

header {
  padding: 0.55rem 0.8rem;
  border-radius: 0.5rem;
  background: #fdba74;
  box-shadow: inset 0 1px 5px #0007;
}

header :is(h2, p) {
  margin: 0;
  color: #2a1404;
  font-family: var(--figures);
  overflow-wrap: anywhere;
}

header h2 { font-size: 1rem; text-transform: uppercase }
header p { font-size: 0.85rem }

ol { display: grid; gap: 3px; margin: 0.75rem 0; padding: 0; list-style: none }

li {
  display: flex;
  align-items: center;
  min-width: 0;
  margin: 0;
  border-radius: 0.3rem;
  background: #2b2724;
}

li.changed { background: #4a2f17 }

.slot {
  display: flex;
  flex: 1;
  align-items: center;
  justify-content: start;
  gap: 0.5rem;
  min-width: 0;
  height: 2rem;
  padding-inline: 0.5rem;
}

button.slot:hover { background: #ffffff14 }
.slot :global(svg) { flex: none; width: 0.8rem; height: 0.8rem }

.knob {
  flex: none;
  min-width: 2ch;
  color: var(--muted-foreground);
  font: 0.8rem var(--figures);
  text-align: end;
}

.name, .audience { overflow: hidden; text-overflow: ellipsis; white-space: nowrap }
.name { flex: none; max-width: 55%; font-size: 0.85rem; font-weight: 600 }
.caution { display: flex; color: var(--partial) }
.vacant { color: var(--muted-foreground); font-style: italic; font-weight: 400 }

.audience {
  margin-inline-start: auto;
  color: var(--link, var(--muted-foreground));
  font-size: 0.8rem;
}

.hint { margin: 0; color: var(--muted-foreground); font-size: 0.8rem; text-align: center }
