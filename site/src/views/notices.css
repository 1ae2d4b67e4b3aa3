p { margin-bottom: 1rem }

.unsaved { flex: 1; min-width: 0; overflow-wrap: anywhere }

.hint {
  display: flex;
  flex-wrap: wrap;
  gap: 0 0.6rem;
  align-items: baseline;
  margin-top: -0.25rem;
  color: var(--muted-foreground);
}

@media print { p, .hint { display: none } }
