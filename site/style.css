@import "stet/look";

@palette { color: #2358c9; gray: warm; buttons: ink }

:root {
  --font-size: 14px;
  --radius: 8px;

  --main: light-dark(#2358c9, #7fb0ff);
  --backup: light-dark(#00806f, #3fd6c0);
  --suspected: light-dark(#f2a21b, #e9a531);
  --confirmed: light-dark(#d6362b, #f4685c);
  --unknown: light-dark(#8557cf, #b495f0);
  --cleared: light-dark(#6b7280, #9aa1ad);
  --land: light-dark(#f2efe7, #191b1f);
  --hatching: repeating-linear-gradient(135deg, var(--unknown) 0 2px, color-mix(in srgb, var(--unknown) 22%, var(--background)) 2px 5px);
  --lift: 0 1px 2px #0000001a, 0 4px 14px #00000014;
}

/* These set --tone, which the map, the strip and the lists all paint with. */
.side-main { --tone: var(--main) }
.side-backup { --tone: var(--backup) }
.is-suspected { --tone: var(--suspected); --on-tone: #2b1c00 }
.is-confirmed { --tone: var(--confirmed); --on-tone: light-dark(#fff, #2b0502) }
.is-unknown { --tone: var(--unknown); --on-tone: light-dark(#fff, #1d0d3b) }
.is-cleared { --tone: var(--cleared); --on-tone: var(--background) }

/* A risk's number looks the same on the map, the strip and the list. */
.risk-number, button.risk-number {
  display: grid;
  place-items: center;
  width: 24px;
  height: 24px;
  min-height: 0;
  padding: 0;
  border-radius: 50%;
  background: var(--tone);
  color: var(--on-tone);
  font-size: 12px;
  font-weight: 700;
  line-height: 1;
}

/* Toasts go over the strip, where they cover neither a field nor the map. */
@media (width >= 860px) {
  .toasts { --toasts-inset: auto auto 14px 14px }
}
