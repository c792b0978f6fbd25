.toolbar { position: absolute; inset: 12px 12px auto; display: flex; flex-wrap: wrap; align-items: center; gap: 8px 12px; pointer-events: none }

.tools, .hint {
  display: flex;
  align-items: center;
  border-radius: 10px;
  background: var(--card);
  box-shadow: 0 0 0 1px var(--border), var(--lift);
  pointer-events: auto;
}

.tools { gap: 2px; padding: 3px }
.tools button { color: var(--tone, var(--foreground)) }
.tools [aria-pressed=true] { background: var(--tone, var(--foreground)); color: var(--background) }

.hint { flex-wrap: wrap; gap: 4px 14px; padding: 6px 6px 6px 14px }
.hint label { gap: 6px; font-weight: 400 }
p { margin: 0 }
.tip { color: var(--muted-foreground); font-size: 12.5px; text-shadow: 0 0 4px var(--land), 0 0 4px var(--land) }

@media (width < 600px) {
  .toolbar { inset: 8px 8px auto; font-size: 12.5px }
  .tools button { min-height: 34px; padding-inline: 9px; font-size: 13px }
  .tip { display: none }
}
