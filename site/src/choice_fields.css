fieldset { display: flex; flex-flow: row wrap; align-items: center; gap: 0.5rem }
legend { margin-bottom: 0.5rem }
.stepper :global(.field-error) { flex-basis: 100% }

.stepper input { width: 3.25rem; flex: none; text-align: center; font-weight: 700 }
.appetite { display: flex; flex: 1; flex-wrap: wrap; color: var(--primary-text) }

.ticks { display: grid; grid-template-columns: repeat(auto-fill, minmax(9.5rem, 1fr)) }
.ticks :global(.field-error) { grid-column: 1 / -1 }
.ticks label {
  display: flex;
  align-items: center;
  gap: 0.375rem;
  padding: 0.5rem;
  overflow-wrap: anywhere;
  border: 1px solid var(--border);
  border-radius: var(--radius);
  cursor: pointer;
}
.ticks label:has(:checked) {
  border-color: var(--primary);
  background: color-mix(in srgb, var(--primary) 9%, transparent);
}
