.masthead {
  padding: 1.5rem var(--gutter) 2.4rem;
  color: #f7ecd9;
  /* The band along the bottom is the interlace that borders many Benin castings. */
  background:
    url(./interlace.svg) left bottom / auto 16px repeat-x,
    radial-gradient(60rem 22rem at 85% -30%, #6b4320, transparent),
    #2a1a10;
}

.top {
  display: flex;
  flex-wrap: wrap;
  gap: 0.75rem 2rem;
  justify-content: space-between;
  align-items: start;
}

h1 { font-size: clamp(1.5rem, 3.2vw, 2.2rem); line-height: 1.15; color: inherit }
hgroup p { margin-top: 0.25rem; color: #cdb693 }

.tools { display: flex; flex-wrap: wrap; gap: 0.25rem }
.tools > :global(button) { color: #f7ecd9; background: transparent; border-color: transparent }
.tools > :global(button:hover:enabled) { background: #ffffff22 }
.tools > :global(button:disabled) { opacity: 0.35 }

.figures {
  display: grid;
  grid-template-columns: repeat(4, auto);
  gap: 1rem 2rem;
  margin: 1.4rem 0 0;
}

.figures div { display: block; padding-left: 1rem; border-left: 1px solid #6d5233; min-width: 0 }
dt { font-size: 0.75rem; letter-spacing: 0.08em; text-transform: uppercase; color: #cdb693 }
dd { margin: 0; color: #cdb693; overflow-wrap: anywhere }
dt + dd { font: 1.8rem/1.25 var(--font-heading); font-variant-numeric: lining-nums; color: #f7ecd9 }
.home dt + dd { color: #f3c36b }
.attention { color: #ffa48a }

@media (max-width: 44rem) {
  .figures { grid-template-columns: 1fr 1fr; gap: 0.8rem; margin-top: 1rem }
  .figures div { padding-left: 0.7rem }
  dt + dd { font-size: 1.3rem }
  .tools { gap: 0; margin-inline: -0.6rem }
}

@media print { .masthead { display: none } }
