header { display: flex; align-items: center; gap: 12px; padding: 8px 16px; border-bottom: 1px solid var(--border) }
h1 { display: flex; flex: none; align-items: center; gap: 10px; margin: 0; font-size: 16px; white-space: nowrap }
h1 img { width: 30px; height: 30px }
.actions { display: flex; flex: none; align-items: center; gap: 4px; margin-inline-start: auto }

.title { flex: 0 1 320px; min-width: 0; border-color: transparent; background: none; box-shadow: none; font-size: 15px; text-overflow: ellipsis }
.title:hover, .title:focus, .title:placeholder-shown { border-color: var(--border) }
