header { display: flex; align-items: center; gap: 12px; padding: 8px 16px; border-bottom: 1px solid var(--border) }
h1 { display: flex; flex: none; align-items: center; gap: 10px; margin: 0; font-size: 16px; white-space: nowrap }
h1 img { width: 30px; height: 30px }
.actions { display: flex; flex: none; align-items: center; gap: 4px; margin-inline-start: auto }

.title { flex: 0 1 320px; min-width: 0; border-color: transparent; background: none; box-shadow: none; font-size: 15px; text-overflow: ellipsis }
.title:hover, .title:focus, .title:placeholder-shown { border-color: var(--border) }

/* On a phone, the buttons get a row of their own. */
@media (width < 760px) {
  header { flex-wrap: wrap; gap: 2px 8px; padding-inline: 12px }
  h1 { font-size: 15px }
  .title { flex: 1 1 100px; padding-inline: 6px; font-size: 14px }
  .actions { width: 100%; justify-content: end }
}
