input {
  field-sizing: content;
  width: auto;
  min-width: 4rem;
  max-width: calc(100% + 0.5rem);
  margin-left: -0.4rem;
  padding: 0.1rem 0.4rem;
  font: inherit;
  box-shadow: none;
}

input:not(:hover, :focus) { border-color: transparent; background: transparent }
