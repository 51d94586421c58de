.chain { display: flex; flex-wrap: wrap; gap: 0.4rem 0.3rem; margin: 0; padding: 0.9rem 0 0; border-top: 1px solid var(--border); list-style: none }
.chain li { display: flex; align-items: center; gap: 0.3rem; margin: 0 }

.move {
  display: grid;
  justify-items: start;
  gap: 0;
  padding: 0.4rem 0.7rem;
  border: 1px solid color-mix(in srgb, var(--move) 35%, transparent);
  border-radius: var(--radius);
  background: color-mix(in srgb, var(--move) 8%, var(--card));
}
.move small { color: var(--move) }
button.move:hover { border-color: var(--move) }

.withdrawn, .lapsed { --move: var(--primary-text) }
.upgraded { --move: light-dark(#356b22, #9ad582) }
.shifted { --move: light-dark(#9a4d05, #f2b06a) }
.admitted { --move: light-dark(#2b4c8c, #9db8f0) }
.left-over { --move: var(--muted-foreground); border-style: dashed; background: none }
