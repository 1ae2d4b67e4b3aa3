.preview {
  display: grid;
  place-content: center;
  justify-items: center;
  gap: 0.4rem;
  padding: 1rem;
  border-radius: 8px;
  text-align: center;
  background: var(--paper);
}

.preview :global(.crate-picture) { height: 13rem }
