.next-round {
  display: flex;
  flex-wrap: wrap;
  align-items: end;
  gap: 0.75rem 1rem;
  padding: 0.9rem 1.2rem;
  border: 1px solid color-mix(in srgb, var(--primary) 25%, var(--border));
  border-radius: var(--radius);
  background: color-mix(in srgb, var(--primary) 4%, var(--card));
}
.summary { flex: 1 1 26rem; display: grid; gap: 0.4rem; align-self: center }
.summary h2 { margin: 0 0.4rem 0 0; font: 700 1.2rem var(--font-heading) }
.summary p { margin: 0 }
.reply-tools { flex-basis: 100%; margin-bottom: -0.4rem; padding-top: 0.5rem; border-top: 1px solid var(--border) }
