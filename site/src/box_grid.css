.boxes {
  display: grid;
  grid-template-columns: repeat(auto-fill, minmax(min(13.5rem, 45%), 1fr));
  gap: clamp(0.625rem, 2vw, 1rem);
  margin: 0;
  padding: 0;
  list-style: none;
}

.box {
  position: relative;
  display: grid;
  align-content: start;
  gap: 0.625rem;
  padding: 1.5rem 0.875rem 0.875rem;
  border-radius: var(--radius);
  background: var(--cardboard);
  box-shadow: inset 0 0 0 1px #0000000f, 0 3px 0 #0000001a;
  overflow-wrap: anywhere;
}
.box :global(.pizza) { order: -1; max-width: 16rem; margin-inline: auto }
.box-number { position: absolute; inset-block-start: 0.5rem; inset-inline-start: 0.5rem }
.box h3 { margin: 0; font-size: 1.0625rem; line-height: 1.4 }

.tallies { display: flex; flex-wrap: wrap; gap: 0.25rem; margin: 0; font-size: 0.8125rem }
.tallies strong { display: flex; flex-basis: 100%; align-items: center; gap: 0.375rem }
.tally { padding: 0.0625rem 0.5rem; border-radius: 0.75rem; background: var(--card) }
.tally.mine { background: var(--mine); color: #fff }
.tally.spare { outline: 1px dashed var(--muted-foreground); outline-offset: -1px; background: none }
