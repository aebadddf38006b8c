.debts { --gap: 0.25rem; max-width: 35rem; margin-block: 1.25rem }
.debts a { font-weight: 600; overflow-wrap: anywhere }
.debts li > p { display: grid; flex: none; margin: 0; text-align: end; font-variant-numeric: tabular-nums }
