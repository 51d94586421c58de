@import "stet/look";

@palette { color: #8c2f39; gray: warm }

:root { --font-heading: "Iowan Old Style", "Palatino Linotype", Palatino, Charter, Georgia, serif }

[role="tabpanel"] { padding-top: 0.9rem }
.brand { font-family: var(--font-heading); font-size: 1.1rem; color: var(--primary-text) }

/* Each category keeps one color on every screen. */
.cat-open { --category: light-dark(#2b4c8c, #9db8f0) }
.cat-1 { --category: light-dark(#7a3fa3, #d0a6f0) }
.cat-2 { --category: light-dark(#0b6b72, #6fd3da) }
.cat-3 { --category: light-dark(#9a4d05, #f2b06a) }
.cat-4 { --category: light-dark(#356b22, #9ad582) }
.cat-5 { --category: light-dark(#a82d5f, #f59bbf) }
.cat-6 { --category: light-dark(#6d6108, #dccf6a) }
.cat-7 { --category: light-dark(#505a66, #b7c1cd) }

.segmented { flex-wrap: wrap }

@media print { .screen-only { display: none !important } }
@media screen { .print-only { display: none !important } }

.badge.category { color: var(--category); background: color-mix(in srgb, var(--category) 13%, var(--card)) }

/* A dialog that's opened from the top bar would otherwise inherit the bar's single line. */
dialog { white-space: normal }

@media screen and (max-width: 40rem) {
  .brand { font-size: 0.95rem; line-height: 1.05 }
  .stats { grid-template-columns: repeat(3, 1fr); gap: 0.75rem }
  .stats dd { font-size: 1.35rem }
  [role="tablist"] { gap: 0.8rem }
  [role="tab"], .stats dt { font-size: 0.8rem }
}
