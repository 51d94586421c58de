textarea { height: 11rem; field-sizing: fixed; font-family: ui-monospace, monospace; font-size: 0.85rem; white-space: pre }
ul { margin: 0; padding: 0; list-style: none }
