.help { width: 680px }
h2 { margin: 0 0 8px; outline: none }
h3 { margin: 18px 0 6px; font-size: 14px }
p, ol, ul { margin: 0 0 8px }
ol, ul { padding-inline-start: 20px }
li { margin: 3px 0 }
.row { margin-top: 14px }
.help :global(dl.shortcuts) { display: block; columns: 240px; column-gap: 28px; font-size: 13px }
.help :global(dl.shortcuts > div) { padding-block: 4px; border: 0; break-inside: avoid }
