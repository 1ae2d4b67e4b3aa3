.tools, .sheet { max-width: 58rem; margin-inline: auto }

.tools {
  display: flex;
  flex-wrap: wrap;
  justify-content: end;
  align-items: center;
  gap: 0.5rem;
  margin-bottom: 1rem;
}

.subtitle { flex: 1 1 16rem; width: auto }
.tools label { margin-inline: 0.5rem }

.sheet {
  display: grid;
  grid-template-columns: minmax(0, 1fr);
  gap: 0.9rem;
  padding: clamp(1rem, 4vw, 3rem);
  print-color-adjust: exact;
}

.title { display: grid; gap: 0.25rem }
.title h2 { font-size: clamp(1.5rem, 4vw, 2rem) }
.lead { font: 1.25rem/1.45 var(--font-heading); font-variant-numeric: lining-nums }
.caveat { padding-left: 0.7rem; border-left: 3px solid var(--coral) }

.bars {
  display: grid;
  grid-template-columns: auto minmax(0, 1fr) auto;
  align-items: center;
  gap: 0.4rem 1rem;
  margin: 0.75rem 0 0;
  break-inside: avoid;
}

.bars figcaption {
  grid-column: 1 / -1;
  display: flex;
  flex-wrap: wrap;
  gap: 0 1rem;
  color: inherit;
}

.bars b { margin-right: auto }

.bars i {
  display: inline-block;
  width: 0.7rem;
  height: 0.7rem;
  margin-right: 0.35rem;
  border-radius: 2px;
}

.lenders { background: var(--brass) }
.home { background: var(--coral) }
.bars .share-bar { height: 0.9rem; border-radius: 3px }
.amount { text-align: end; font-variant-numeric: tabular-nums }

.account { margin-top: 1.25rem; break-inside: avoid }

.city header {
  display: flex;
  justify-content: space-between;
  gap: 1rem;
  padding: 0.75rem 0 0.3rem;
  border-bottom: 2px solid var(--bronze);
}

.city header > * { font: 1.5rem var(--font-heading); font-variant-numeric: lining-nums }
.departures { margin: 0.5rem 0 1rem; padding: 0; list-style: none; font-size: 0.9rem }
.departures li { margin: 0.1rem 0 }
h4 { margin: 0; font-size: 1.05rem }

.appendix {
  display: grid;
  grid-template-columns: repeat(auto-fit, minmax(min(18rem, 100%), 1fr));
  align-items: start;
  gap: 1rem;
  margin-top: 1.25rem;
}

.footnote { font-size: 0.85rem }

.packing-lists {
  display: grid;
  gap: 1rem;
  margin-top: 1.5rem;
  container-type: inline-size;
  break-before: page;
}

@media print {
  .tools, .sheet :global(.notes button) { display: none }
  .sheet { display: block; max-width: none; padding: 0; border: 0 }
  .sheet > :global(*) + :global(*) { margin-top: 0.9rem }
}
