.toolbar { display: flex; flex-wrap: wrap; justify-content: center; gap: 0.4rem 1.5rem }
.actions { display: flex; gap: 0.15rem }

.tools button { min-width: 6.5rem }
.tools button[aria-pressed="true"] { background: var(--primary); color: var(--primary-foreground) }

@media (width < 46rem), (width < 58rem) and (height < 32rem) {
  .toolbar { flex-wrap: nowrap; gap: 0.25rem }
  .tools { flex: 3.4; min-width: 0 }
  .actions { flex: 6.2; gap: 0; min-width: 0 }
  .toolbar button { flex: 1; flex-direction: column; gap: 0.15rem; min-width: 0; height: 3.1rem; padding: 0; font-size: 0.68rem; white-space: nowrap }
  .toolbar button :global(svg) { width: 1.2rem; height: 1.2rem }
  .actions button { flex: auto }
}

/* Nine labels only fit side by side if the longer ones take two lines. */
@media (width < 28rem) {
  .tools { flex: 3.5 }
  .toolbar button { flex: 1; justify-content: start; padding-top: 0.3rem; line-height: 1; white-space: normal }
  .actions button { flex: auto }
  .toolbar span { width: min-content }
}
