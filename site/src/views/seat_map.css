.branch {
  display: grid;
  grid-template-columns: 9.5rem 1fr;
  gap: 0.5rem 1rem;
  padding-block: 0.8rem;
  border-top: 1px solid var(--border);
  break-inside: avoid;
}
.branch-title { display: grid; align-content: start; font-size: 0.85rem; line-height: 1.3 }
.branch-title h3 { margin: 0; font-size: 1.15rem; overflow-wrap: anywhere }

.groups { display: flex; flex-wrap: wrap; gap: 0.6rem 1rem }
.group h4 { margin: 0 0 0.4rem; font: 700 0.75rem var(--font-sans); color: var(--category) }
.group h4 span { font-weight: 400 }
.tiles { display: flex; flex-wrap: wrap; gap: 0.4rem 0.25rem }

.tile {
  position: relative;
  display: inline-grid;
  place-items: center;
  width: auto;
  min-width: 2.5rem;
  height: 2.4rem;
  padding: 0 0.25rem;
  border: 1px solid color-mix(in srgb, var(--category) 40%, transparent);
  border-radius: 0.6rem 0.6rem 0.25rem 0.25rem;
  background: color-mix(in srgb, var(--category) 13%, var(--card));
  color: var(--category);
  font-size: 0.8rem;
  font-weight: 600;
  font-variant-numeric: tabular-nums;
  print-color-adjust: exact;
  transition: translate 120ms;
}
button.tile:hover { translate: 0 -2px; border-color: var(--category) }
.tile.admitted, .tile.upgraded { background: var(--category); color: var(--card) }
.tile.vacant { border: 1.5px dashed color-mix(in srgb, var(--category) 60%, transparent); background: none }
.tile.withdrawn, .tile.lapsed {
  border-color: var(--border);
  background: repeating-linear-gradient(135deg, var(--border) 0 2px, var(--card) 2px 6px);
  color: var(--muted-foreground);
  text-decoration: line-through;
}

.mark {
  position: absolute;
  inset: -0.35rem -0.15rem auto auto;
  display: grid;
  place-items: center;
  width: 1rem;
  height: 1rem;
  border-radius: 50%;
  background: var(--card);
  color: var(--category);
  box-shadow: 0 0 0 1px var(--category);
}
.awaited .mark:not(.up), .legend .awaited { background: #f6c453; color: #4a3000 }
.mark.up { inset: -0.35rem auto auto -0.05rem }
.tile :global(svg) { width: 0.65rem; height: 0.65rem; stroke-width: 3 }

.legend { display: flex; flex-wrap: wrap; gap: 0.4rem 1rem; margin-bottom: 0.8rem; font-size: 0.82rem; color: var(--muted-foreground) }
.legend p { margin: 0 auto 0 0 }
.legend > span { display: inline-flex; align-items: center; gap: 0.35rem }
.legend .tile { min-width: 1.2rem; height: 1.2rem; padding: 0; border-radius: 0.3rem }

@media screen and (max-width: 40rem) {
  .branch { grid-template-columns: 1fr }
  .branch-title { display: flex; flex-wrap: wrap; align-items: baseline; gap: 0 0.5rem }
}

@keyframes arrive { from { opacity: 0; translate: 0 -0.9rem } }

@media (prefers-reduced-motion: no-preference) {
  button.upgraded { animation: arrive 450ms ease-out backwards }
  button.admitted { animation: arrive 450ms 300ms ease-out backwards }
}
