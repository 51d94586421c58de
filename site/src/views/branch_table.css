/* The columns share the paper's width, and long names and codes wrap within them. */
.printed-tables :global(table) { table-layout: fixed; width: 100%; min-width: 0; margin-bottom: 1.2rem }
.printed-tables :global(:is(th, td)) { padding-inline: 0.3rem }
.printed-tables :global(thead th:first-child) { width: 7.5rem }
.printed-tables :global(table *) { white-space: normal; overflow-wrap: anywhere }
.printed-tables :global(tr) { --row-background: transparent; break-inside: avoid }
.printed-tables :global(small) { display: block }
