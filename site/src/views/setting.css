.input { min-width: 0 }
.input > span { white-space: nowrap; color: var(--muted-foreground) }
input { width: 100%; min-width: 0; text-align: end; font-variant-numeric: tabular-nums }
