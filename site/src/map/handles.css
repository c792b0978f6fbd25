circle { fill: var(--background); stroke: var(--tone); stroke-width: 2; cursor: move }
circle.site { fill: transparent; stroke: transparent; stroke-width: 10 }

.highlight { fill: none; stroke: var(--tone); stroke-opacity: 0.3; stroke-width: 16; stroke-linecap: round }
.highlight.dot { stroke-width: 30 }
