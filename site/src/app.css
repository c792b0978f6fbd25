.app { display: grid; grid-template: auto minmax(0, 1fr) / minmax(0, 1fr); height: 100dvh }

main { display: grid; grid-template: minmax(0, 1fr) auto / minmax(0, 1fr) clamp(360px, 31vw, 460px) }

/* On a small screen, the map, the strip and the results follow each other down the page. */
@media (width < 860px), (height < 520px) {
  .app { display: block; height: auto }
  main { grid-template: minmax(300px, 46svh) auto auto / minmax(0, 1fr) }
}
