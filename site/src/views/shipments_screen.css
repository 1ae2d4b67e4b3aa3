.screen {
  display: grid;
  grid-template: "overview aside" auto "cards aside" 1fr / minmax(0, 1fr) 21rem;
  gap: 1.25rem;
  align-items: start;
}

aside, .cards { display: grid; grid-template-columns: minmax(0, 1fr); gap: 1.25rem }

.overview {
  grid-area: overview;
  display: grid;
  grid-template-columns: minmax(0, 1fr);
  gap: 0.75rem;
}

.overview header {
  display: flex;
  flex-wrap: wrap;
  justify-content: space-between;
  align-items: center;
  gap: 0.6rem 1.5rem;
}

aside { grid-area: aside }
.cards { grid-area: cards; container-type: inline-size }

@media (max-width: 62rem) {
  .screen { grid-template: "overview" "aside" "cards" / minmax(0, 1fr) }

  aside {
    grid-template-columns: repeat(auto-fit, minmax(min(18rem, 100%), 1fr));
    align-items: start;
  }
}
