form {
  display: grid;
  grid-template-columns: minmax(0, 1fr) 16rem;
  gap: 1rem 1.5rem;
  max-width: none;
  align-items: stretch;
}

footer { grid-column: 1 / -1 }

.fields {
  display: grid;
  grid-template-columns: repeat(6, minmax(0, 1fr));
  gap: 0.75rem;
  align-items: start;
}

.span-2 { grid-column: span 2 }
.span-3 { grid-column: span 3 }
.span-4 { grid-column: span 4 }
.span-6 { grid-column: span 6 }

@media (max-width: 48rem) {
  form { grid-template-columns: minmax(0, 1fr) }
  .span-2 { grid-column: span 3 }
  .span-4 { grid-column: span 6 }
}
