main { display: grid; grid-template: auto minmax(16rem, 1fr) auto auto / minmax(0, 1fr); gap: 0.75rem; min-height: 0 }

header { display: flex; align-items: end; justify-content: space-between; gap: 2rem }
h2 { margin: 0; font: 700 2rem/1.15 var(--font-heading) }
h2 small { margin-left: 0.8rem; font: 0.85rem var(--font-sans); letter-spacing: 0; color: var(--muted-foreground); white-space: nowrap }
hgroup p { margin: 0.15rem 0 0; font: italic 1.1rem/1.3 var(--font-heading); color: var(--muted-foreground) }

dl { display: flex; margin: 0 }
dl div { display: block; min-width: 5rem; padding: 0 0.75rem; border-left: 1px solid var(--border); text-align: center }
dt { font-size: 0.7rem; letter-spacing: 0.1em; text-transform: uppercase; color: var(--muted-foreground) }
dd { margin: 0; font: 600 1.7rem/1.15 var(--font-heading) }

.mat {
  position: relative;
  overflow: hidden;
  border-radius: 0.9rem;
  background: radial-gradient(ellipse at 50% 35%, #263431, var(--mat) 75%);
  box-shadow: inset 0 0 0 1px rgb(255 255 255 / 0.08), 0 2px 10px rgb(40 25 10 / 0.25);
}

.advice { display: flex; align-items: center; justify-content: center; gap: 0.5rem; min-height: 1.5rem; margin: 0; text-align: center }
.advice:not(.tone-plain) { font-weight: 600 }
.advice:not(.tone-plain)::before { content: ""; flex: none; width: 0.8rem; height: 0.8rem; border: 2px solid var(--mat); border-radius: 50%; background: var(--broken-checks) }
.advice.tone-weave::before { background: var(--broken-weave) }
.advice.tone-good::before { background: #8fbf6a }

.caption { position: absolute; inset: 0.45rem 1rem auto; margin: 0; font: italic 1rem var(--font-heading); color: var(--hint); pointer-events: none }
