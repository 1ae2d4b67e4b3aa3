.budget-table :global(tr:has(.total) > *) { font-weight: 700 }
.budget-table :global(tr:has(.total) .muted) { font-weight: 400 }

@media (min-width: 44rem), print {
  .budget-table :global(table) { table-layout: fixed; width: 100%; min-width: 0 }
  .budget-table :global(th:first-child) { width: 15% }
  .budget-table :global(th:nth-child(2)) { width: 30% }
  .budget-table :global(th:nth-child(3)) { width: 15% }
  .budget-table :global(td) { height: auto; padding-block: 0.35rem }
}
