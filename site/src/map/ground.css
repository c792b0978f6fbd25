.grid { fill: none; stroke: light-dark(#5c4a1e14, #ffffff0f); stroke-width: 2 }

.scale-bar {
  position: absolute;
  inset: auto auto 12px 14px;
  border: solid var(--muted-foreground);
  border-width: 0 1.5px 1.5px;
  color: var(--muted-foreground);
  font-size: 11px;
  line-height: 1.3;
  text-align: center;
  white-space: nowrap;
  pointer-events: none;
}

.town path { fill: none; stroke-linecap: round; stroke-linejoin: round }
.town .built-up { fill: light-dark(#e9e5da, #202328) }
.town .park { fill: light-dark(#d9e5c8, #1e2c23) }
.river { stroke: light-dark(#c3dbe8, #1b3041); stroke-width: 130 }
.lane { stroke: light-dark(#f8f6f0, #282b31); stroke-width: 18 }
.street { stroke: light-dark(#fffefb, #30343b); stroke-width: 38 }
.town .railway { stroke: light-dark(#cfc9b9, #3a3e46); stroke-width: 9; stroke-dasharray: 44 26; stroke-linecap: butt }
.town text { fill: light-dark(#7c8a84, #66747c); font-size: 36px; font-style: italic; text-anchor: middle }
