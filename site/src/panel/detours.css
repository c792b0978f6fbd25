.empty { margin: 20px }
.offers { margin: 8px 12px 0; font-size: 13px }
.offers :global(td) { white-space: normal }
.offers :global(td:not(:first-child)) { white-space: nowrap }
.offers :global(:is(td, th)) { padding-inline: 6px }
.row-link { display: inline; font-weight: 600; text-align: start; overflow-wrap: anywhere }
.badge { margin-inline-start: 6px; padding-block: 0 }
.terms { display: block; color: var(--muted-foreground); font-size: 12px }
.terms.undisclosed { color: var(--unknown); font-weight: 600 }
.more { display: grid; gap: 12px; padding: 14px 20px }
.more p { margin: 0 }
.more button { white-space: normal }
.more :global(svg) { color: var(--tone) }
.new-offer { display: grid; grid-template-columns: 1fr auto auto; gap: 8px }
