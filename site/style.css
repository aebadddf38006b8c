@import "stet/look";

/* The build works out the page's colors from this tomato red. */
@palette { color: #c8391f; gray: warm }

:root {
  --radius: 0.75rem;
  --font-heading: "Iowan Old Style", Charter, "Bitstream Charter", Georgia, serif;
  --cardboard: light-dark(#f3e6d0, #372c21);
  --mine: #1f7446; /* Basil green marks the viewer's own slices. */
}

.cheese { fill: #f9d675 }
.topping-icon { width: 1.5em; height: 1.5em; flex: none }

.sign-in { width: 100%; max-width: 24rem; margin-inline: auto }
.signed-out { visibility: hidden }
.sign-in-again { width: 26rem; border: 0; background: none; box-shadow: none }
.sign-in-again[open] { display: grid; gap: 1rem }
.sign-in-again > .row { order: -1 }
.sign-in-again::backdrop { background: var(--background) }
fieldset[name=code] { display: contents }

.columns { align-items: start }
h1, hgroup, .order > aside, .portions { overflow-wrap: anywhere }
hgroup .badge { flex-shrink: 1; white-space: normal }
.empty > svg { width: 3rem; height: 3rem; color: var(--primary-text) }

.setup { width: 100%; max-width: 40rem; margin-inline: auto; --column-width: 10rem }
.toppings-field { display: grid; gap: 0.5rem; --gap: 0.375rem }

.order { display: grid; gap: 1.5rem; grid-template-columns: minmax(0, 1fr); align-items: start }
@media (min-width: 56rem) { .order { gap: 2rem; grid-template-columns: 23rem minmax(0, 1fr) } }
.order .stats { display: grid; grid-template-columns: repeat(4, 1fr); gap: 1rem }
.order .stats > div { border: 0; padding-top: 0 }
.order .payments .stats { grid-template-columns: repeat(2, 1fr) }
.payments strong, .payments .detail, .payer { overflow-wrap: anywhere }
.payer-buttons { flex-wrap: nowrap }

/* It grows downward, so that a message at its foot doesn't move its buttons. */
dialog.payer { margin-top: 10dvh; max-height: 85dvh }

/* On a phone, all four tabs fit, and a member's buttons are large enough to tap. */
@media (width < 30rem) {
  .order [role=tablist]:has(> :nth-child(4)) { gap: 0; justify-content: space-between }
  .payer-buttons > button { min-height: 2.75rem; min-width: 2.75rem }
  .payer-buttons > button:not(.icon) { flex: 1 }
}

.note {
  max-width: none;
  margin-block: 1rem 1.5rem;
  padding: 0.625rem 1rem;
  border-radius: var(--radius);
  background: var(--cardboard);
  overflow-wrap: anywhere;
}

.box-number {
  padding: 0.125rem 0.5rem;
  border-radius: 0.375rem;
  background: var(--foreground);
  color: var(--background);
  font: 600 0.8125rem var(--font-sans);
  white-space: nowrap;
}

.portions { display: grid; gap: 0.5rem; margin: 0; padding: 0; list-style: none }
.my-slices > .portions { font-size: 1.125rem }
.portions > li:has(> button) { display: flex; align-items: center; gap: 0.75rem }
.portions > li > span { flex: 1 }
.portions button { flex: none; min-height: 2.75rem; font-size: 1rem; touch-action: manipulation }
.guest-name { display: flex; align-items: center; margin-bottom: 0.25rem }
.guest-name > strong { flex: 1 }

.detail { display: block; color: var(--muted-foreground); font-weight: 400 }
.eaters .portions { gap: 0.25rem; padding-block: 0.25rem; white-space: nowrap }

@media print { .order > aside, [role=tablist] { display: none } .order { display: block } }

/* On a phone, the ticket comes first while it's being read out, and so do the payments. */
@media (width < 56rem) { .order:has(.ticket, .payments) > aside { order: 1 } }
