.loss {
  margin-inline-start: auto;
  padding-inline-start: 1.5rem;
  color: var(--link, var(--muted-foreground));
}

/* Its item is disabled, which would leave the reason too faint to read. */
.kept { color: var(--foreground); font-weight: 700 }
