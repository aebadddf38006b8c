fieldset { display: flex; flex-flow: row wrap; align-items: center; gap: 0.5rem }
legend { margin-bottom: 0.5rem }
fieldset :global(.field-error) { flex-basis: 100% }

.stepper input { width: 3.25rem; flex: none; text-align: center; font-weight: 700 }
.appetite { display: flex; flex: 1; flex-wrap: wrap; color: var(--primary-text) }

.ticks label {
  display: flex;
  align-items: center;
  gap: 0.5rem;
  padding: 0.5rem 0.75rem;
  border: 1px solid var(--border);
  border-radius: var(--radius);
  cursor: pointer;
}
.ticks label:has(:checked) {
  border-color: var(--primary);
  background: color-mix(in srgb, var(--primary) 9%, transparent);
}
