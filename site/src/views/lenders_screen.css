.city { display: grid; grid-template-columns: 19rem minmax(0, 1fr); gap: 1.25rem 2rem }
.rates { display: grid; gap: 0.5rem; align-content: start }
.rates :global(.setting) { grid-template-columns: minmax(0, 1fr) 7rem }
h3 { font: 1.4rem var(--font-heading) }

.lenders {
  display: grid;
  grid-template-columns: minmax(0, 1fr);
  gap: 1.25rem;
  align-content: start;
  padding-left: 2rem;
  border-left: 1px solid var(--border);
}

.institution + .institution { padding-top: 1rem; border-top: 1px solid var(--border) }

.institution header {
  display: flex;
  flex-wrap: wrap;
  align-items: center;
  gap: 0.4rem;
  margin-bottom: 0.6rem;
}

.institution header span { flex: 1 }
h4 { margin: 0; max-width: 100%; font-size: 1.05rem; font-weight: 600 }

.shares { display: grid; grid-template-columns: repeat(6, minmax(0, 1fr)); gap: 0.75rem }
.shares :global(.setting) { grid-template-columns: minmax(0, 1fr) }
.shares .share-bar { margin: 0.4rem 0 0.15rem; background: var(--accent) }
.borne { font-size: 0.78rem }

@media (max-width: 68rem) {
  .city { grid-template-columns: minmax(0, 1fr) }
  .rates { max-width: 24rem }
  .lenders { padding: 1rem 0 0; border-left: 0; border-top: 1px solid var(--border) }
}

@media (max-width: 44rem) {
  .shares { grid-template-columns: repeat(3, minmax(0, 1fr)) }
  h4 { flex-basis: 100% }
}
