.crew-card {
  overflow: hidden;
  border: 2px solid #111;
  border-radius: 0.7rem;
  background: white;
  box-shadow: 0 0 0 2px white;
  color: #111;
  font-size: 0.85rem;
  line-height: 1.2;
  overflow-wrap: anywhere;
  print-color-adjust: exact;
}

header { padding: 0.6rem 0.75rem; background: #111 }
header :is(h2, p) { margin: 0; color: white }
h2 { font-size: 1.1rem }
.zone { font-size: 1.6rem; font-weight: 800 }

ol { margin: 0; padding: 0; list-style: none }

li {
  display: grid;
  grid-template-columns: auto minmax(0, 1fr) minmax(0, 1fr);
  gap: 0.1rem 0.6rem;
  align-items: center;
  min-height: 2.2rem;
  margin: 0;
  padding: 0.15rem 0.6rem;
  border-bottom: 1px solid #ccc;
}

.slot {
  min-width: 1.7rem;
  border-radius: 0.3rem;
  font-size: 1.1rem;
  font-weight: 700;
  line-height: 1.6rem;
  text-align: center;
}

.emergency .slot { background: #b91c1c; color: white }
.purpose { display: block; color: #444; font-size: 0.75rem }
.audience { color: #555; text-align: end }
.linked { color: #111; font-weight: 700 }
.caution { grid-column: 2 / -1; color: #b91c1c; font-size: 0.78rem; font-weight: 700 }
.caution::before { content: "▲ " / "" }

footer p { margin: 0.5rem 0.75rem }
.emergencies strong { color: #b91c1c }
