@import "stet/look";

@palette { color: #9a4a22; gray: warm }

:root {
  --mat: #1d2826;
  --chalk: #f3ecd9;
  --gold: #ffd166;
  --hint: #ffc4ec;
  --broken-checks: #ff6b5e;
  --broken-weave: #6fe0ff;
  --paper: light-dark(#f7f0e1, #171412);
  --primary-text: light-dark(#853c18, #e9a47e);
  --muted: light-dark(#f0e8d5, #2a2420);
  --secondary: light-dark(#fffcf4, #2a2420);
  --accent: light-dark(#f0e8d5, #2a2420);
  --border: light-dark(#dbcdb0, #39312b);
  --font-heading: "Iowan Old Style", "Palatino Linotype", Palatino, Georgia, "Liberation Serif", serif;
}

body { background: var(--paper) }

.page {
  display: grid;
  grid-template: auto 1fr / minmax(0, 1fr);
  gap: 0.6rem;
  min-height: 100dvh;
  max-width: 110rem;
  margin-inline: auto;
  padding: 0.5rem 1.5rem 0.9rem;
}

.masthead { display: flex; align-items: center; gap: 0.25rem; min-height: 2.5rem }
.masthead h1 { margin: 0 auto 0 0; font-size: 1rem; letter-spacing: 0.14em; text-transform: uppercase; color: var(--primary-text) }
.apology { margin: 0 auto 0 0; padding: 0.15rem 0.6rem; border: 1px solid var(--primary); font-weight: 600; line-height: 1.15 }

dialog { background: var(--paper) }
dialog > header { display: flex; align-items: start; justify-content: space-between; gap: 1rem }
dialog h2 { font: 700 1.6rem/1.2 var(--font-heading) }

@media (width < 46rem), (height < 32rem) {
  .page { gap: 0; padding: 0.1rem 0.6rem 0.5rem }
  .masthead h1 { font-size: 0.8rem; letter-spacing: 0.1em }

  /* The buttons keep their words for a screen reader. */
  .masthead button span { position: absolute; opacity: 0; width: 1px; overflow: hidden }
}

@media (prefers-reduced-motion: reduce) {
  *, ::before { animation: none !important; transition: none !important }
}
