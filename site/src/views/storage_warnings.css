/* A warning can come or go in the middle of a click, so it's below everything, where it moves
   nothing. It stays clear of a phone's row of links. */
.storage-warning { position: sticky; bottom: 4rem; z-index: 5; --gap: 0.5rem }
.storage-warning :global(.alert) { box-shadow: 0 2px 12px rgb(0 0 0 / 25%) }

.lost-changes { display: grid; gap: 0.4rem; justify-items: start }
.lost-changes :is(p, ul) { margin: 0 }
.lost-changes ul { justify-self: stretch; max-height: 20vh; overflow-y: auto }
