.shipment {
  display: grid;
  grid-template-columns: minmax(0, 1fr) minmax(0, 1fr);
  gap: 1rem 1.5rem;
  scroll-margin: 5rem;
  break-inside: avoid;
}

header {
  grid-column: 1 / -1;
  display: flex;
  flex-wrap: wrap;
  align-items: baseline;
  gap: 0.1rem 1.25rem;
}

h3, .total { font: 1.4rem var(--font-heading); font-variant-numeric: lining-nums }
.total { margin-left: auto }
.apart { grid-column: 1 / -1; padding-left: 0.7rem; border-left: 3px solid var(--coral) }

.load { display: grid; gap: 0.9rem; align-content: start; grid-template-columns: minmax(0, 1fr) }
.gauges { display: grid; grid-template-columns: repeat(3, auto); gap: 1rem; font-size: 0.85rem }
.gauge { display: grid; gap: 0.2rem; align-content: start }
.track { height: 0.5rem; border-radius: 1rem; background: var(--accent); overflow: hidden }
.track div { height: 100%; min-width: 2px; background: var(--bronze); transition: width 0.2s }
.gauge:first-child .track div { background: var(--coral) }

ol, ul { margin: 0; padding: 0; list-style: none }
.packing { display: grid; gap: 0.6rem; align-content: start }
.packing > li + li { padding-top: 0.6rem; border-top: 1px solid var(--border) }

.crate {
  display: flex;
  flex-wrap: wrap;
  gap: 0 0.6rem;
  font-size: 0.8rem;
  color: var(--muted-foreground);
}

.crate b { color: var(--primary-text) }
.lender, .value { margin-left: auto }
.piece, .piece div { display: flex; align-items: baseline; gap: 0 0.5rem }
.piece { margin: 0.2rem 0 0 }
.piece div { flex-wrap: wrap; min-width: 0 }
.piece small { display: none }
.value { flex: none; font-variant-numeric: tabular-nums }

.costs {
  grid-column: 1 / -1;
  display: grid;
  grid-template-columns: repeat(6, 1fr);
  gap: 0.5rem;
  margin: 0;
  padding-top: 0.75rem;
  border-top: 1px solid var(--border);
}

.costs div { display: block }
dt { font-size: 0.8rem; color: var(--muted-foreground) }
dd { margin: 0; font-variant-numeric: tabular-nums }

@container (max-width: 42rem) {
  .shipment { grid-template-columns: minmax(0, 1fr) }
  .gauges { grid-template-columns: 1fr 1fr; gap: 0.6rem 1rem }
  .gauge:first-child { grid-column: 1 / -1 }
  .costs { grid-template-columns: repeat(3, 1fr) }
  h3 { flex: 1 }
  .leaves, .summary { order: 1; flex-basis: 100% }
}

/* A packer checks objects off by their numbers. */
@media print { .piece small { display: inline } }
