.object { display: flex; align-items: center; gap: 0.6rem }
.object b { font-weight: 600 }
small { display: block; color: var(--muted-foreground) }
.set-tag { display: inline-block }
