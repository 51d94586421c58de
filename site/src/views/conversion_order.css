.category-row { flex: 1; flex-wrap: nowrap }
