.difference { display: inline-block; margin-inline-end: 1rem }

.loss {
  margin-inline-start: auto;
  padding-inline-start: 1.5rem;
  color: var(--link, var(--muted-foreground));
}
