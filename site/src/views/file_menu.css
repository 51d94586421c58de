/* A warning can come or go in the middle of a click, so it's below everything, where it moves
   nothing. It stays clear of a phone's row of links. */
.storage-warning { position: sticky; bottom: 4rem; z-index: 5; box-shadow: 0 2px 12px rgb(0 0 0 / 25%) }
