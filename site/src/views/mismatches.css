.all-settled {
  display: flex;
  align-items: center;
  gap: 0.9rem;
  border-color: var(--good);
  font-size: 1.1rem;
}

.all-settled :global(svg) { flex: none; width: 2rem; height: 2rem; color: var(--good) }
.all-settled p { margin: 0 }

.todo { margin: 0.5rem 0 -0.6rem; padding: 0; list-style: none }

.todo > :global(li) {
  display: flex;
  flex-wrap: wrap;
  align-items: center;
  justify-content: space-between;
  gap: 0.4rem 1rem;
  margin: 0;
  padding-block: 0.65rem;
  border-top: 1px solid var(--border);
}

.todo > :global(li > :first-child) { flex: 1 1 17rem; min-width: 0; overflow-wrap: anywhere }
.todo :global(h3) { margin: 0; font-size: 0.95rem }
.todo :global(h3 small) { color: var(--muted-foreground); font-weight: 400 }
.todo :global(p) { margin: 0; font-size: 0.9rem }
