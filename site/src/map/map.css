.map { position: relative; min-height: 0; overflow: hidden; background: var(--land) }

#map {
  position: absolute;
  inset: 0;
  width: 100%;
  height: 100%;
  cursor: grab;
  touch-action: none;
  user-select: none;
  outline-offset: -2px;
}
