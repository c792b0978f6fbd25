aside { grid-area: 1 / 2 / 3; display: flex; flex-direction: column; min-height: 0; border-left: 1px solid var(--border) }
.views { flex: none; padding-inline: 20px }
.scrolls { position: relative; flex: 1; min-height: 0; margin: 0; padding: 0; overflow-y: auto; outline-offset: -2px }

@media (width < 860px), (height < 520px) {
  aside { grid-area: auto; min-height: 70svh; border-left: 0 }
}
