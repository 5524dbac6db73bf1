/* The page is never much wider than it's tall, so that the pictures aren't cropped too far. */
.page { max-width: min(1500px, max(180dvh, 900px)); margin: auto; padding: 0 16px 16px; background: none; color: var(--ink) }

.auditorium { display: grid; grid-template-columns: minmax(0, 1fr) 23rem; gap: 16px; height: clamp(530px, 100dvh - 72px, 62vw) }

@media (max-width: 860px) {
  .page { padding: 0 8px 12px }
  .auditorium { grid-template-columns: minmax(0, 1fr); gap: 8px; height: auto }
}
