.inspector {
  display: grid;
  flex: none;
  justify-items: start;
  gap: 10px;
  max-height: 45dvh;
  padding: 12px 20px 16px;
  overflow-y: auto;
  background: var(--card);
  box-shadow: inset 0 3px var(--tone), 0 -4px 14px #00000014;
}

header { display: flex; align-items: center; justify-content: space-between; width: 100% }
h2 { margin: 0; font-size: 15px; overflow-wrap: anywhere }
h2 span { margin-inline-end: 8px; color: var(--tone) }
p { margin: 0 }
label { gap: 2px; width: 100%; font-size: 12.5px }
label:has([type=checkbox]) { gap: 8px; font-size: 14px }
.pair { display: grid; grid-template-columns: 1fr 1fr; gap: 10px; width: 100% }
.pair input, .pair select { width: 100%; min-width: 0 }

/* Where the results are below the map, it rises from the bottom of the screen instead. */
@media (width < 860px), (height < 520px) {
  .inspector { position: fixed; inset: auto 0 0; z-index: 5; max-height: 40dvh }
}
