h2, p { margin: 0 }
textarea { min-height: 220px; max-height: 45dvh; font-family: var(--font-mono, monospace); font-size: 13px }
ul { margin: 0; max-height: 30dvh; overflow-y: auto; overflow-wrap: anywhere; font-weight: 600 }

/* As the last thing in the list's dialog, the question would lose the margin that centres it. */
:global(dialog):has(> .question) { margin: auto }
