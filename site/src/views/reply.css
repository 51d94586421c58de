.reply { flex-wrap: nowrap; width: 13.5rem }
.reply button { flex: 1 }
.reply .withdraw { flex: none }
.freeze[aria-pressed="true"] { background: light-dark(#2b4c8c, #9db8f0); color: var(--card) }
.withdraw[aria-pressed="true"] { background: var(--primary); color: var(--primary-foreground) }
