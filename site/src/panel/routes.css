.settings { display: flex; flex-wrap: wrap; align-items: center; justify-content: space-between; gap: 8px; padding: 14px 20px }
.settings label { display: flex; align-items: center; gap: 8px }
.settings .input { width: 80px }
.settings input { width: 100%; min-width: 0 }

section { display: grid; gap: 8px; padding: 14px 20px; border-top: 1px solid var(--border) }
h3 { margin: 0; color: var(--tone); font-size: 15px }
h3 small { color: var(--muted-foreground); font-size: 12.5px; font-weight: 400 }
p { margin: 0 }
