.difference { display: inline-block; margin-inline-end: 1rem }
