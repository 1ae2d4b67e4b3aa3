.groups { columns: 22rem; gap: 1.25rem }
section { display: grid; gap: 0.6rem; margin-bottom: 1.25rem; break-inside: avoid }
h3 { font: 1.2rem var(--font-heading) }
section p { font-size: 0.85rem }
