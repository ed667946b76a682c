.shelf { width: min(66rem, 100vw - 1rem); max-width: none }

ol { display: grid; grid-template-columns: repeat(auto-fill, minmax(min(11rem, 44%), 1fr)); gap: 1.1rem 0.9rem; margin: 0; padding: 0; list-style: none }
li { margin: 0 }
a { position: relative; display: grid; color: inherit; text-decoration: none; border-radius: 0.6rem }
a > svg { width: 100%; height: auto; aspect-ratio: 4 / 3; margin-bottom: 0.35rem; padding: 0.4rem; border-radius: 0.6rem; background: var(--mat); transition: background 150ms }
a:hover > svg { background: #31433f }
a[aria-current] > svg { outline: 3px solid var(--primary); outline-offset: 1px }
strong { font: 700 1rem/1.25 var(--font-heading) }
small { color: var(--muted-foreground) }

.tag { position: absolute; top: 0.5rem; right: 0.4rem; padding: 0.1rem 0.45rem 0.1rem 0.8rem; rotate: 6deg; font: 700 0.95rem var(--font-heading); color: #35261a; background: #e2ddd2; clip-path: polygon(0.55rem 0, 100% 0, 100% 100%, 0.55rem 100%, 0 50%) }
.tag.best { background: var(--gold) }
