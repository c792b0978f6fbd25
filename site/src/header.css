header { display: flex; align-items: center; gap: 12px; padding: 8px 16px; border-bottom: 1px solid var(--border) }
h1 { display: flex; flex: none; align-items: center; gap: 10px; margin: 0; font-size: 16px; white-space: nowrap }
h1 img { width: 30px; height: 30px }
.actions { display: flex; flex: none; align-items: center; gap: 4px; margin-inline-start: auto }
