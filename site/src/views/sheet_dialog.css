textarea { height: 11rem; field-sizing: fixed; font-family: ui-monospace, monospace; font-size: 0.85rem; white-space: pre }
ul { flex: 1; max-height: 12rem; overflow-y: auto; overflow-wrap: anywhere; margin: 0; padding: 0; list-style: none }
