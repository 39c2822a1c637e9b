.repeater { display: flex; align-items: center; gap: 0.75rem }

.repeater small {
  display: block;
  color: var(--muted-foreground);
  font-variant-numeric: tabular-nums;
}
