@import "stet/look";

/* The build works out the page's colors from this tomato red. */
@palette { color: #c8391f; gray: warm }

:root { --radius: 0.75rem; --font-heading: "Iowan Old Style", Charter, Georgia, serif }

.sign-in { width: 100%; max-width: 24rem; margin-inline: auto }
.signed-out { visibility: hidden }
.sign-in-again { width: 26rem; border: 0; background: none; box-shadow: none }
.sign-in-again[open] { display: grid; gap: 1rem }
.sign-in-again > .row { order: -1 }
.sign-in-again::backdrop { background: var(--background) }
fieldset[name=code] { display: contents }

.setup { width: 100%; max-width: 40rem; margin-inline: auto; --column-width: 10rem }
.toppings-field { display: grid; gap: 0.5rem; --gap: 0.375rem }
