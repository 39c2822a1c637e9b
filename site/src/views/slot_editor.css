h2, .kept { margin: 0 }
.fields { display: grid; grid-template-columns: repeat(2, minmax(0, 1fr)); gap: 0.75rem }

.outlook {
  min-height: 4rem;
  padding: 0.6rem 0.8rem;
  border-radius: var(--radius);
  background: var(--muted);
}

.outlook p { margin: 0 }
footer .danger { margin-inline-end: auto }
