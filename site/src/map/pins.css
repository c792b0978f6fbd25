.stalk { fill: none; stroke: var(--tone); stroke-width: 1.5 }
.stalk circle { fill: var(--tone); fill-opacity: 0.3; stroke-width: 2 }

.pin { position: absolute; translate: -50% -50%; box-shadow: 0 0 0 2px var(--land), var(--lift); transition: scale 0.12s }
.pin:hover, .pin[aria-pressed=true] { scale: 1.2 }
.pin[aria-pressed=true] { box-shadow: 0 0 0 2px var(--land), 0 0 0 4px var(--foreground) }

.spotlight { fill: none; stroke: var(--tone); stroke-width: 44; stroke-linecap: round; stroke-linejoin: round; opacity: 0.28 }
