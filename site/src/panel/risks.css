.risks { margin: 0; padding: 0; list-style: none }
.risk { margin: 0; border-bottom: 1px solid var(--border) }
.risk.open { background: var(--card); box-shadow: inset 3px 0 var(--tone) }
.empty { margin: 20px }
.welcome { margin: 16px 20px; color: var(--muted-foreground) }

.head {
  display: grid;
  grid-template-columns: auto minmax(0, 1fr) auto;
  align-items: center;
  gap: 12px;
  width: 100%;
  padding: 12px 20px;
  border-radius: 0;
  text-align: start;
  outline-offset: -2px;
}

.risk:not(.open) .head:hover { background: var(--muted) }
.what { display: grid; overflow-wrap: anywhere }
.what strong { font-weight: 600 }
.what small { color: var(--muted-foreground); font-size: 12.5px }
.is-cleared .what strong { color: var(--muted-foreground); font-weight: 500 }

.state {
  padding: 2px 9px;
  border-radius: 99px;
  background: color-mix(in srgb, var(--tone) 16%, transparent);
  color: color-mix(in srgb, var(--tone) 50%, var(--foreground));
  font-size: 12px;
  font-weight: 600;
}

.details { display: grid; gap: 12px; padding: 0 20px 18px 56px }
.details p { margin: 0 }
.question { font-weight: 600 }
.where { display: flex; flex-wrap: wrap; align-items: center; justify-content: space-between; gap: 4px }
dl { display: grid; grid-template-columns: auto auto; gap: 0 12px; margin: 0; font-size: 12.5px; overflow-wrap: anywhere }
dt { color: var(--tone); font-weight: 600 }
dd { margin: 0; font-variant-numeric: tabular-nums }
