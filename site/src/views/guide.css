.welcome { display: flex; flex-wrap: wrap; align-items: center; gap: 0.25rem 1rem }
.welcome p { flex: 1 1 24rem; max-width: none; margin: 0 }

.first-steps { align-items: stretch }

.rules { width: min(38rem, 100vw - 2rem); max-width: none }
.rules h2 { outline: none }
