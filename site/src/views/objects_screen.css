.object { display: flex; align-items: center; gap: 0.6rem }

.object button {
  font-weight: 600;
  text-align: start;
  white-space: normal;
  color: inherit;
  text-decoration-color: var(--bronze);
}

small { display: block; color: var(--muted-foreground) }
.set-tag { display: inline-block }
