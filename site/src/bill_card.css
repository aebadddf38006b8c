.amounts { display: grid; gap: 0.25rem; margin: 0; font-variant-numeric: tabular-nums }
.amounts > div { display: flex; justify-content: space-between; gap: 1rem }
.amounts dt, .amounts dd { margin: 0; font: inherit; color: inherit }
.amounts .total { font-weight: 600 }

.my-share { --gap: 0.5rem; padding: 1rem; border-radius: var(--radius); background: var(--cardboard) }
.my-share h3 { margin: 0; font: 700 1.375rem var(--font-heading) }
