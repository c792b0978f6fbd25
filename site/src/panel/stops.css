.stops { margin: 0; padding: 0; list-style: none }
li { position: relative; margin: 0; padding-inline-start: 20px }

li::before { content: ""; position: absolute; inset: 0 auto 0 5px; border-left: 3px solid var(--tone) }
li:first-child::before { top: 50% }
li:last-child::before { bottom: 50% }
li.undisclosed::before { border-left-style: dotted }

.stop::after {
  content: "";
  position: absolute;
  inset: calc(50% - 5.5px) auto auto 1px;
  box-sizing: border-box;
  width: 11px;
  height: 11px;
  border: 2px solid var(--tone);
  border-radius: 50%;
  background: var(--background);
}

.site::after { border-radius: 2px; background: var(--tone) }

button { display: flex; justify-content: space-between; gap: 8px; width: 100%; min-height: 24px; align-items: center; padding: 0 8px; border-radius: 6px; text-align: start; overflow-wrap: anywhere }
button:hover { background: var(--muted) }
button[aria-current=true] { background: color-mix(in srgb, var(--tone) 14%, transparent) }
.site span { font-weight: 600 }
small { flex: none; color: var(--muted-foreground); font-size: 12px; font-variant-numeric: tabular-nums }
.segment button { color: var(--muted-foreground); font-size: 12px }
.undisclosed button { color: var(--unknown); font-weight: 600 }
