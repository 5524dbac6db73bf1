/* The page is never much wider than it's tall, so that the pictures aren't cropped too far. */
.page { max-width: min(1500px, max(180dvh, 900px)); margin: auto; padding: 0 16px 16px; background: none; color: var(--ink) }

.auditorium { display: grid; grid-template-columns: minmax(0, 1fr) 23rem; gap: 16px; height: clamp(530px, 100dvh - 72px, 62vw) }

@media (max-width: 860px) {
  .page { padding: 0 8px 12px }
  .auditorium { grid-template-columns: minmax(0, 1fr); gap: 8px; height: auto }
}

/* On a small screen the film has exactly the window, since the clock won't wait while you scroll.
   The buttons take the room that they need, and the pictures get the rest. */
@media (max-width: 860px), (max-height: 601px) {
  .in-film { display: flex; flex-direction: column; height: 100dvh; min-height: 500px; padding: 0 4px 5px }
  .in-film .auditorium { flex: 1; grid-template: minmax(0, auto) 1fr / minmax(0, 1fr); gap: 4px; height: auto; min-height: 0 }

  @media (orientation: landscape) {
    .in-film { min-height: 300px }
    .in-film .auditorium { grid-template: minmax(0, 1fr) / minmax(0, 1fr) clamp(19rem, 48%, 26rem); gap: 6px }
  }
}
