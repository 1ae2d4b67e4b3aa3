.timeline { --names: 6.5rem; position: relative; padding: 1.5rem 1rem 0 0 }
.months { position: absolute; inset: 0 1rem 0 var(--names) }
.tick { position: absolute; top: 0; bottom: 0; border-left: 1px solid var(--border) }

.tick span {
  padding-left: 0.3rem;
  font-size: 0.72rem;
  white-space: nowrap;
  color: var(--muted-foreground);
  vertical-align: top;
}

.lane {
  display: grid;
  grid-template-columns: var(--names) 1fr;
  align-items: center;
  padding: 0.25rem 0;
  border-top: 1px solid var(--border);
}

.lane p { display: grid; padding-right: 0.5rem; line-height: 1.25; overflow-wrap: anywhere }
.track { position: relative; height: 2rem }
.track > * { position: absolute; top: 50%; translate: -50% -50% }
.track > .wait { height: 3px; translate: 0 -50%; background: var(--bronze); opacity: 0.6 }

.release {
  width: 0.7rem;
  height: 0.7rem;
  border: 2px solid var(--bronze);
  border-radius: 50%;
  background: var(--card);
}

.departure {
  display: grid;
  place-items: center;
  width: 1.7rem;
  height: 1.7rem;
  border-radius: 50%;
  color: var(--card);
  background: var(--coral);
  text-decoration: none;
}

a.departure:hover { scale: 1.12 }
.departure b { position: absolute; left: 108%; font-size: 0.8rem; color: var(--primary-text) }

.legend { display: flex; flex-wrap: wrap; gap: 0.25rem 1.25rem; font-size: 0.8rem }
.legend span { display: flex; align-items: center; gap: 0.4rem }
.legend .departure { width: 0.7rem; height: 0.7rem }

@media (max-width: 44rem) {
  .timeline { --names: 4.5rem }
  .tick:not(:nth-child(3n + 1)) span { display: none }
  .departure { width: 1.5rem; height: 1.5rem }
}
