.cutoff { display: grid; gap: 0.2rem; min-width: 6.5rem; padding-block: 0.2rem }
.cutoff strong { font-size: 1.15rem; color: var(--category) }
.was, .detail { font-size: 0.8rem; color: var(--muted-foreground) }

.track { position: relative; width: 6.5rem; height: 5px; border-radius: 3px; background: var(--border); print-color-adjust: exact }
.track i { position: absolute; min-width: 5px; height: 100%; border-radius: inherit; background: var(--category) }

@media print {
  .cutoff { min-width: 0 }
  .track { width: calc(100% - 5px); max-width: 6.5rem }
}
