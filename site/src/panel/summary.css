.summary {
  display: grid;
  gap: 12px;
  padding: 18px 20px 16px;
  background: color-mix(in srgb, var(--tone) 8%, var(--background));
  box-shadow: inset 0 3px var(--tone);
}

.outlook-incomplete { --tone: var(--cleared) }
.outlook-at_risk { --tone: var(--confirmed) }
.outlook-unproven { --tone: var(--unknown) }
.outlook-separate { --tone: var(--backup) }
.preview { --tone: var(--main) }

h2 { margin: 0; font-size: 19px; letter-spacing: -0.01em }
dl { display: grid; grid-template-columns: repeat(3, auto); gap: 12px; margin: 0 }
dl div { display: block }
dt { color: var(--muted-foreground); font-size: 12px }
dd { margin: 0; font-size: 24px; font-weight: 650; font-variant-numeric: tabular-nums; letter-spacing: -0.02em; line-height: 1.2 }
.caveat { margin: 0; font-size: 12.5px }
