/* It stays in sight beside a long ranking. */
figure { position: sticky; top: 0.75rem; margin: 0 }
figcaption { display: flex; flex-wrap: wrap; gap: 0 1rem; margin-top: 0.4rem; color: var(--muted-foreground); font-size: 0.8rem }

.pin { cursor: pointer }
.pin circle { fill: var(--tone, var(--input)); stroke: var(--land); stroke-width: 1.5; transition: r 0.25s }
.pin:hover circle, .pin.chosen circle { stroke: var(--foreground); stroke-width: 2 }
.price { fill: light-dark(#fff, #111); font-size: 9.5px; font-weight: 700; text-anchor: middle }
.price.long { font-size: 8px }
.left-out circle { --tone: var(--input); opacity: 0.55 }
.left-out .price { fill: var(--foreground) }
