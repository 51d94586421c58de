.branch-name { display: flex; align-items: center; gap: 0.2rem 0.5rem }
.branch-name b { min-width: 2.5rem }
.branch-name input { width: min(16rem, 30vw) }

.count { display: grid; justify-items: center; width: 4.2rem }
.count input { width: 100%; min-width: 0; text-align: center; font-weight: 700; color: var(--category) }

@media print { .count { justify-items: start } }
