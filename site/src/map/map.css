.map { position: relative; min-height: 0; overflow: hidden; background: var(--land) }

#map {
  position: absolute;
  inset: 0;
  width: 100%;
  height: 100%;
  cursor: grab;
  touch-action: none;
  user-select: none;
  outline-offset: -2px;
}
#map:focus:not(:focus-visible) { outline: none }

.drawing #map { cursor: crosshair }
.drawing :global(.pin) { opacity: 0.6; pointer-events: none }

.next polyline { stroke: var(--tone); stroke-width: 2.5; stroke-opacity: 0.55; stroke-linecap: round }
.next.undisclosed polyline { stroke-dasharray: 1 8 }
.next text { fill: var(--tone); font-size: 12px; font-weight: 600 }
