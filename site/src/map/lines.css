polyline { fill: none; stroke: var(--tone); stroke-linecap: round; stroke-linejoin: round }

/* The main route is wider, so that it still shows where the backup lies exactly on it. */
.route.side-main { stroke-width: 4 }
.route.side-backup { stroke-width: 2.75 }
.undisclosed { stroke-dasharray: 1 8 }
.replaced { opacity: 0.25 }
.offered { stroke-width: 2; stroke-dasharray: 7 5; stroke-opacity: 0.6 }

.glow { stroke-width: 20; stroke-linecap: butt; stroke: color-mix(in srgb, var(--tone) 62%, var(--land)) }
.glow.is-unknown { stroke: color-mix(in srgb, var(--tone) 30%, var(--land)) }

.doubt { fill: var(--unknown); fill-opacity: 0.08; stroke: var(--unknown); stroke-opacity: 0.55; stroke-dasharray: 4 5 }

.site rect { fill: var(--tone); stroke: var(--land); stroke-width: 2 }

.site text {
  fill: var(--tone);
  stroke: var(--land);
  stroke-width: 4;
  stroke-linejoin: round;
  paint-order: stroke;
  font-size: 12px;
  font-weight: 600;
  text-anchor: middle;
}

@media (width < 600px) {
  .site text { font-size: 10px }
  .glow { stroke-width: 14 }
}
