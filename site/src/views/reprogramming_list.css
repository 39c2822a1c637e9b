.sheet { color: #111; font-size: 0.85rem; overflow-wrap: anywhere }
header { padding-bottom: 0.5rem; border-bottom: 3px solid #111 }
header :is(h2, p) { margin: 0 }
h2 { font-size: 1.4rem }
.zone { font-size: 1.8rem; font-weight: 800; line-height: 1.2 }
h3 { margin: 1.1rem 0 0.2rem; font-size: 1rem; break-after: avoid }
.notes { margin: 1rem 0 0; padding-inline-start: 1.1rem }
.notes li { margin: 0 }

/* A table's frame normally sticks out a little on each side. */
.sheet :global(.dense) { margin-inline: 0; padding-inline: 0 }
.sheet :global(table) { font-size: inherit }
.sheet :global(:is(th, td)) { padding: 0.15rem 0.45rem; background: white }
.sheet :global(td) { white-space: nowrap }
.sheet :global(td:is(.channel, .wrap)) { white-space: normal; overflow-wrap: anywhere }
.sheet :global(td.channel) { min-width: 8rem }
.sheet :global(td.wrap) { color: #444; font-size: 0.72rem; line-height: 1.25 }

/* A box for the technician to tick. */
.sheet :global(td.tick)::before {
  content: "";
  display: inline-block;
  width: 0.8rem;
  height: 0.8rem;
  margin-inline-end: 0.4rem;
  border: 1.5px solid #111;
  vertical-align: -0.1rem;
}

@media screen {
  .sheet { padding: clamp(1rem, 3vw, 2rem); background: white; box-shadow: 0 2px 12px #0002 }
}
