.welcome {
  display: grid;
  justify-items: center;
  gap: 1rem;
  padding-block: 3.5rem;
  text-align: center;
}

.welcome > p { max-width: 30rem }
.row { justify-content: center }
.row :global(svg.thumbnail) { width: 5.5rem; height: 5.5rem }
