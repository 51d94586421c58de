.reply-cell { display: flex; flex-wrap: wrap; align-items: center; gap: 0.2rem 0.6rem }

@media print {
  .allotment-list :global(:is(.table-toolbar, .table-footer, .table-select, .table-sort svg)) { display: none }

  /* Long names and codes wrap, so that no column runs off the sheet. */
  .allotment-list :global(table) { min-width: 0 }
  .allotment-list :global(:is(th, td)) { padding-inline: 0.45rem; overflow-wrap: normal }
  .allotment-list :global(:is(td b, td small, .badge)), .link { white-space: normal; overflow-wrap: anywhere }
  .allotment-list :global(tr) { --row-background: transparent }
  .link { color: inherit; text-decoration: none; text-align: start }
}
