nav {
  position: sticky;
  top: 0;
  z-index: 5;
  padding: 0 var(--gutter);
  border-bottom: 1px solid var(--border);
  background: var(--paper);
}

nav :global([role="tablist"]) { border: 0; box-shadow: none }
nav :global([role="tab"]) { min-height: 3rem; font-size: 1rem }
main { padding: 1.25rem var(--gutter) 4rem }

@media (max-width: 44rem) { nav :global([role="tab"]) { font-size: 0.9rem } }

@media print {
  nav { display: none }
  main { padding: 0 }
}
