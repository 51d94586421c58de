.identity { display: grid; grid-template-columns: 7rem 1fr; gap: 0.75rem }
.choice { flex: 1; flex-wrap: nowrap }
fieldset label { margin-right: 0.5rem }
