.answers { display: grid; gap: 0.5rem }
.answers button { width: 100% }
