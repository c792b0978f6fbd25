<style>
  body { max-width: 800px; margin: 40px auto; padding: 0 20px; color: #1d1b18; font: 15px/1.5 system-ui, sans-serif; print-color-adjust: exact }
  h1 { margin: 0; font-size: 26px }
  h2 { margin-top: 28px; font-size: 18px }
  h3 { margin: 0; font-size: 15px }
  p { margin: 4px 0 }
  .muted, small { color: #666059; font-size: 13px; font-weight: 400 }
  .verdict { margin: 16px 0; font-size: 18px; font-weight: 600 }
  .totals { padding: 0; list-style: none }
  .totals b { color: var(--tone) }
  section { margin: 14px 0; padding-left: 14px; border-left: 4px solid var(--tone); break-inside: avoid }
  h3 span::after { content: "." }

  .main { --tone: #2358c9 }
  .backup { --tone: #00806f }
  .suspected { --tone: #c47c00 }
  .confirmed { --tone: #d6362b }
  .unknown { --tone: #8557cf }

  svg { display: block; border-radius: 8px; background: #f5f2ea }
  polyline { fill: none; stroke: var(--tone); stroke-width: 2.5; stroke-linecap: round; stroke-linejoin: round }
  polyline.main { stroke-width: 4 }
  polyline.undisclosed { stroke-dasharray: 1 7 }
  polyline.glow { stroke: color-mix(in srgb, var(--tone) 40%, #f5f2ea); stroke-width: 18; stroke-linecap: butt }
  .doubt { fill: #8557cf14; stroke: #8557cf; stroke-dasharray: 4 5 }
  .site { fill: var(--tone); font-size: 11px; font-weight: 600; text-anchor: middle }
  .site text { stroke: #f5f2ea; stroke-width: 3; paint-order: stroke }
  .pin { fill: var(--tone); stroke: var(--tone) }
  .pin text { fill: #fff; stroke: none; font-size: 12px; font-weight: 700; text-anchor: middle }
</style>
