/* It keeps its height while it's empty, so that the map doesn't jump under a drawing. */
.strip { display: grid; align-content: center; min-height: 178px; margin: 0; padding: 6px 24px; border-top: 1px solid var(--border) }
.waiting { color: var(--muted-foreground); text-align: center }

.tally { display: flex; flex-wrap: wrap; justify-content: space-between; gap: 0 16px; padding: 6px 0; color: var(--muted-foreground); font-size: 12.5px }
.tally p { margin: 0; overflow-wrap: anywhere }
.tally strong { color: var(--tone); font-size: 14px }
.tally ul { display: flex; flex-wrap: wrap; gap: 0 14px; margin: 0; padding: 0; list-style: none }
.tally li { display: flex; align-items: center; gap: 5px; margin: 0; font-variant-numeric: tabular-nums }
.tally i { width: 10px; height: 10px; border-radius: 2px }

i { background: var(--tone) }
i.is-unknown { background: var(--hatching) }

/* Where it's separate, a route is only a thin line of its own colour. */
.bar { position: relative; height: 14px; background: linear-gradient(var(--tone) 0 0) center / 100% 4px no-repeat }
.bar i { position: absolute; height: 100%; min-width: 2px }
.tally i.is-separate { height: 4px }

.ribbons { position: relative; height: 62px }
svg { position: absolute; inset: 0; width: 100%; height: 100%; overflow: visible }
path { fill: var(--tone); fill-opacity: 0.2; stroke: var(--tone); stroke-opacity: 0.45; vector-effect: non-scaling-stroke; cursor: pointer }
path:hover, path.selected { fill-opacity: 0.45; stroke-opacity: 1 }
.risk-number { position: absolute; translate: -50% -50%; scale: 0.85; cursor: pointer }

@media (width < 600px) {
  .strip { padding-inline: 16px }
  .tally ul { display: grid; grid-template-columns: 1fr 1fr; width: 100%; font-size: 12px }
}
