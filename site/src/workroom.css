main { display: grid; grid-template: auto minmax(15rem, 1fr) auto auto / minmax(0, 1fr); gap: 0.75rem; min-height: 0 }

/* The caption has a strip above the table, which is kept even when it's empty, so the cloth stays still. */
.mat {
  --caption-room: 1.7rem;
  position: relative;
  overflow: hidden;
  border-radius: 0.9rem;
  background: radial-gradient(ellipse at 50% 35%, #263431, var(--mat) 75%);
  box-shadow: inset 0 0 0 1px rgb(255 255 255 / 0.08), 0 2px 10px rgb(40 25 10 / 0.25);
}

/* The button is taller than the advice, and mustn't take that room from the mat. */
.standing { display: flex; align-items: center; justify-content: center; gap: 0.75rem }
.standing button { flex: none; height: 1.9rem; min-height: 0; margin-block: -0.5rem; padding-block: 0 }

.advice { display: flex; align-items: center; justify-content: center; gap: 0.5rem; min-height: 1.5rem; margin: 0; text-align: center }
.advice:not(.tone-plain) { font-weight: 600 }
.advice:not(.tone-plain)::before { content: ""; flex: none; width: 0.8rem; height: 0.8rem; border: 2px solid var(--mat); border-radius: 50%; background: var(--broken-checks) }
.advice.tone-weave::before { background: var(--broken-weave) }
.advice.tone-good::before { background: #8fbf6a }

.caption { position: absolute; inset: 0.45rem 1rem auto; margin: 0; font: italic 1rem/1.15 var(--font-heading); color: var(--hint); pointer-events: none }

/* The advice keeps room for two lines, so that the mat never changes size under a finger. */
@media (width < 46rem) {
  main { gap: 0.35rem }
  .mat { --caption-room: 1.2rem }
  .advice { min-height: 2.3rem; font-size: 0.85rem; line-height: 1.25 }
  .caption { inset: 0.2rem 0.7rem auto; font-size: 0.85rem }
}

@media (width < 40rem) {
  .mat { --caption-room: 2.2rem }
}

/* The longest advice has to keep to its two lines. */
@media (width < 23rem) {
  .advice.tone-dead_end { font-size: 0.8rem }
}

@media (height < 32rem) {
  main { gap: 0.2rem }
}

@media (orientation: landscape) {
  main { grid-template-rows: auto minmax(9rem, 1fr) auto auto }
}

/* Here one line is enough for any advice, and the mat needs the room. */
@media (width >= 40rem) and (height < 32rem) {
  .advice { min-height: 1.6rem }
}
