@import "stet/look";

/* The colours are those of the court at Benin: coral, brass and ivory. */
@palette { color: #b5402a; gray: warm }

:root {
  --font-heading: "Iowan Old Style", "Palatino Linotype", Palatino, Georgia, "Liberation Serif", serif;
  --radius: 8px;
  --gutter: max(1rem, 2.5vw, (100% - 80rem) / 2);
  --paper: light-dark(#f8f2e7, #191411);
  --floor: light-dark(#eadfc9, #352b22);
  --coral: light-dark(#c2492f, #e8785c);
  --bronze: light-dark(#a5772f, #cfa055);
  --brass: #ddb35f;
}

html, body { background: var(--paper) }
h2 { font: 1.5rem/1.2 var(--font-heading) }

:where(p, h2, h3) { margin: 0 }

.panel {
  --background: var(--card);
  --row-background: var(--card);
  padding: 1.25rem;
  border: 1px solid var(--border);
  border-radius: 12px;
  background: var(--card);
}

.set-tag {
  padding: 0.05rem 0.5rem;
  border-radius: 1rem;
  font-size: 0.75rem;
  color: light-dark(#6b4a14, #ecd09b);
  background: light-dark(#f5e8cc, #41321a);
}

/* A panel of short notes, such as the unresolved objects. */
.notes h2 { font-size: 1.25rem }
.notes > p { margin-top: 0.25rem; font-size: 0.9rem }
.notes ul { margin: 0; padding: 0; list-style: none }

.notes li {
  margin: 0.75rem 0 0;
  padding-top: 0.75rem;
  border-top: 1px solid var(--border);
  break-inside: avoid;
}

.notes li header { display: flex; align-items: center; gap: 0.5rem }
.notes h3 { flex: 1; min-width: 0; font-size: 0.95rem }
.notes li p { margin-top: 0.25rem; font-size: 0.9rem }
.unresolved:has(li) { border-top: 3px solid var(--coral) }

.screen-header {
  display: flex;
  flex-wrap: wrap;
  align-items: center;
  gap: 0.5rem;
  margin-bottom: 1rem;
}

.screen-header hgroup { flex: 1 1 20rem }
.screen-header hgroup p { margin-top: 0.2rem; color: var(--muted-foreground) }

dialog > h2 { margin-bottom: 1rem }
dialog.wide-dialog { width: 56rem; max-width: calc(100vw - 1.5rem) }

/* A label on the left, and its field on the right. */
label.setting {
  display: grid;
  grid-template-columns: minmax(0, 1fr) 10rem;
  align-items: center;
  gap: 0.1rem 0.75rem;
}

label.setting > * { grid-column: auto; margin: 0 }
label.setting > small { grid-column: 1 / -1 }

/* A cost as a bar. The lenders' part is brass, and Benin City's is coral. */
.share-bar {
  height: 0.4rem;
  border-radius: 1rem;
  overflow: hidden;
  background: var(--coral);
  print-color-adjust: exact;
}

.share-bar > div { height: 100%; background: var(--brass) }

@media print {
  :root { font-size: 13px }
  html, body { background: none }
}
