.ticket {
  display: grid;
  gap: 1rem;
  padding: clamp(1rem, 3vw, 2rem);
  border: 1px solid var(--border);
  border-top: 0.375rem solid var(--primary);
  border-radius: 0.25rem;
  background: var(--card);
  overflow-wrap: anywhere;
}
.ticket > * { margin: 0 }
h2 { font: 700 1.625rem var(--font-heading) }
.pizzeria { display: flex; align-items: center; gap: 0.5rem; font-size: 1.125rem }

label { display: flex; align-items: center; gap: 0.75rem; padding-top: 1rem; border-top: 1px dashed var(--input) }
label strong { flex: 1; font-size: clamp(1.125rem, 2.5vw, 1.5rem); line-height: 1.25 }
label small { max-width: 30%; font-size: 0.875rem; text-align: end }
label:has(:checked) strong { color: var(--muted-foreground); text-decoration: line-through }

@media print { .row, .muted { display: none } }
