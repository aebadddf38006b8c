.nights { display: grid; gap: 1rem; grid-template-columns: repeat(auto-fill, minmax(min(var(--least), 100%), 1fr)) }
.open { --least: 26rem }
.closed { --least: 18rem }

.night {
  display: grid;
  gap: 0.25rem;
  padding: 1.25rem;
  border: 1px solid var(--border);
  border-radius: var(--radius);
  background: var(--card);
  color: inherit;
  text-decoration: none;
}
.night:hover { border-color: var(--primary) }
.night h3 { margin: 0; font: 700 1.1875rem var(--font-heading); overflow-wrap: anywhere }
.open .night { background: var(--cardboard); box-shadow: 0 3px 0 #0000001a }
.open h3 { font-size: 1.625rem }

.thumbnails { display: grid; grid-template-columns: repeat(5, 1fr); place-items: center; margin-block: 0.5rem; font-weight: 600 }
.empty-plate { width: 90%; aspect-ratio: 1; margin: 5%; border: 2px dashed var(--input); border-radius: 50% }
.badge { padding: 0.25rem 0.75rem; font-weight: 600 }
.badge.primary { background: var(--primary); color: var(--primary-foreground) }

.alert { max-width: none; margin-bottom: 1.25rem }
section > h2 { margin-block: 0.5rem 1rem }
