h3 { margin: 16px 0 4px; color: var(--muted-foreground); font-size: 12.5px }
h3:first-child { margin-top: 0 }
ul { margin: 0; padding: 0; list-style: none }
li { display: flex; flex-wrap: wrap; align-items: center; justify-content: end; gap: 2px 12px; margin: 0; padding: 6px 2px; border-top: 1px solid var(--border) }
li > :first-child { flex: 1 1 130px; min-width: 0; font-weight: 600; overflow-wrap: anywhere }
small { color: var(--muted-foreground); font-size: 12.5px; font-variant-numeric: tabular-nums; overflow-wrap: anywhere }
.mark { flex: none; font-size: 12.5px; font-weight: 400 }
.mark:has(:checked), .gaps small { color: var(--unknown) }
.left-out li { display: grid; justify-content: start; gap: 0 }
