.sliders {
  display: grid;
  grid-template-columns: repeat(auto-fit, minmax(11.5rem, 1fr));
  gap: 0.5rem 1.5rem;
  flex: 0 1 30rem;
}

label { gap: 0; font-size: 0.9rem }
input { width: 100%; margin: 0 }

.outcome {
  display: flex;
  flex-basis: 100%;
  flex-wrap: wrap;
  align-items: center;
  gap: 0.5rem;
  padding: 0.6rem 0.8rem;
  border-radius: 8px;
  background: var(--warning-soft);
}

.outcome p { flex: 1 1 20rem }
