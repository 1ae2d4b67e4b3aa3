p { margin-bottom: 1rem }
.example { display: flex; flex-wrap: wrap; gap: 0 0.6rem; align-items: baseline; margin-top: -0.25rem; color: var(--muted-foreground) }

@media print { p, .example { display: none } }
