p { margin-bottom: 1rem }

.hint {
  display: flex;
  flex-wrap: wrap;
  gap: 0 0.6rem;
  align-items: baseline;
  margin-top: -0.25rem;
  color: var(--muted-foreground);
}

@media print { p, .hint { display: none } }
