.county {
  --land: light-dark(#f6f3e7, #1e211c);
  --water: light-dark(#bcdcea, #27434f);

  display: block;
  width: 100%;
  border-radius: 8px;
  background: var(--land);
  user-select: none;
}

.field { fill: light-dark(#e9edd8, #242a21) }
.field.dry { fill: light-dark(#f0e7cb, #2a291f) }
.river { fill: none; stroke: var(--water); stroke-width: 4 }
.lake { fill: var(--water) }
.ruler { fill: none; stroke: var(--muted-foreground) }
.ruler-label { fill: var(--muted-foreground); font-size: 9px }
.shop { fill: var(--foreground); stroke: var(--land); stroke-width: 1.5 }

.place-name {
  fill: var(--foreground);
  stroke: var(--land);
  stroke-width: 3;
  stroke-linejoin: round;
  paint-order: stroke;
  font-size: 10px;
  text-anchor: middle;
}

.tether { stroke: var(--muted-foreground); stroke-width: 0.7 }
.address { fill: var(--muted-foreground) }
