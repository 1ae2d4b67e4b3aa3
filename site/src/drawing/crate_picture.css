.bay {
  display: flex;
  flex-wrap: wrap;
  align-items: end;
  row-gap: 0.4rem;
  padding: 1rem 0.75rem 0.2rem;
  border-radius: 8px;
  background: linear-gradient(to top, var(--floor) 2.3rem, var(--paper) 0);
}

figure { margin: 0; text-align: center }

figcaption {
  margin: 0;
  font-size: 0.75rem;
  line-height: 1.3rem;
  font-weight: 600;
  color: var(--primary-text);
}

svg { display: block }
.courier { margin-bottom: 1.4rem; fill: light-dark(#cbbca3, #5c4e40) }
.crate-picture { width: 100% }

.skid { fill: #8c6a3c }
.inner { fill: light-dark(#efdcb4, #6e5a3a) }
.floor { fill: light-dark(#dfc696, #57462c) }
.side { fill: #b98d4a; opacity: 0.22 }
.seam { stroke: #b98d4a; stroke-width: 0.7 }
.frame { fill: none; stroke: light-dark(#b58a4c, #c9a266); stroke-width: 2; stroke-linejoin: round }
