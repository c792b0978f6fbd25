.offer { display: grid; gap: 12px; padding: 14px 20px 20px }
.pair { display: grid; grid-template-columns: 3fr 2fr; gap: 10px }
label { gap: 2px; font-size: 12.5px }
input { width: 100%; min-width: 0 }
p { margin: 0 }
.left { display: grid; gap: 4px; margin: 0; padding: 0; list-style: none }
.left li { display: grid; grid-template-columns: auto 1fr; align-items: center; gap: 8px; margin: 0; overflow-wrap: anywhere }
.risk-number { scale: 0.85 }
.row { --gap: 8px }
