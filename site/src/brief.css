header { display: flex; align-items: end; justify-content: space-between; gap: 2rem }
h2 { margin: 0; font: 700 2rem/1.15 var(--font-heading) }
h2 small { margin-left: 0.8rem; font: 0.85rem var(--font-sans); letter-spacing: 0; color: var(--muted-foreground); white-space: nowrap }
hgroup p { margin: 0.15rem 0 0; font: italic 1.1rem/1.3 var(--font-heading); color: var(--muted-foreground) }

dl { display: flex; margin: 0 }
dl div { display: block; min-width: 5rem; padding: 0 0.75rem; border-left: 1px solid var(--border); text-align: center }
dt { font-size: 0.7rem; letter-spacing: 0.1em; text-transform: uppercase; color: var(--muted-foreground) }
dd { margin: 0; font: 600 1.7rem/1.15 var(--font-heading) }
.over { color: var(--destructive) }

@media (width < 46rem), (height < 32rem) {
  header { align-items: center; gap: 0.5rem }
  h2 { font-size: 1.3rem }
  h2 small { display: none }
  hgroup p { font-size: 0.9rem; line-height: 1.2 }
  dl div { min-width: 0; padding: 0 0.5rem }
  dt { font-size: 0.6rem; letter-spacing: 0.04em }
  dd { font-size: 1.15rem }
}

@media (width < 34rem) {
  header { display: grid; grid-template-columns: 1fr auto; gap: 0.1rem 0.5rem }
  hgroup { display: contents }
  hgroup p { grid-area: 2 / 1 / 3 / 3 }
}
