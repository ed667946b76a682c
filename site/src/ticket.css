/* The rug always lies in the far half of the mat. The tag has the near half, and is sized to fit it. */
.clear-of-rug { position: absolute; inset: 0 50% 0 0.25rem; display: grid; place-content: center; container-type: size; pointer-events: none }

.ticket {
  display: grid;
  justify-items: center;
  gap: 0.6rem;
  width: 19.5rem;
  padding: 3.2rem 1.25rem 1.4rem;
  pointer-events: auto;
  rotate: -2.5deg;
  color: #35261a;
  text-align: center;
  background:
    radial-gradient(circle at 50% 1.6rem, var(--mat) 0.38rem, #b4602f 0.42rem 0.72rem, transparent 0.76rem),
    linear-gradient(160deg, #f3e2b8, #e6cd96);
  clip-path: polygon(2.4rem 0, calc(100% - 2.4rem) 0, 100% 2.4rem, 100% 100%, 0 100%, 0 2.4rem);
  animation: arrive 600ms 900ms ease-out backwards;
}

h3 { margin: 0; font-size: 0.85rem; letter-spacing: 0.16em; text-transform: uppercase }
p { margin: 0 }
.price { font: 700 4rem/1 var(--font-heading) }
.verdict { font: italic 1.1rem/1.3 var(--font-heading); text-wrap: balance }
.seams { display: flex; align-items: center; gap: 0.75rem }
footer { display: flex; gap: 0.5rem; margin-top: 0.4rem }

/* Until it begins to show, the tag is hidden and not just clear, so no pointer or key can reach it. */
@keyframes arrive {
  from { visibility: hidden; opacity: 0; rotate: -10deg }
}

@media (orientation: portrait) {
  .clear-of-rug { inset: 0 0 50% }
}

@container (width < 21.5rem) or (height < 22.5rem) {
  .ticket { gap: 0.25rem; width: 18rem; padding: 2.6rem 0.5rem 0.7rem }
  h3 { display: none }
  .price { font-size: 2.2rem }
  .verdict { font-size: 0.95rem }
  footer { margin-top: 0 }
}

/* The smallest tag hangs straight, and has its eyelet, price and verdict on one row. */
@container (width < 19.5rem) or (height < 14.5rem) {
  .ticket {
    grid-template-columns: auto 1fr;
    align-items: center;
    gap: 0.2rem 0.4rem;
    width: min(17rem, 100cqw - 0.6rem);
    padding: 0.35rem 0.45rem 0.45rem;
    rotate: none;
    background:
      radial-gradient(circle at 0.95rem 1.35rem, var(--mat) 0.2rem, #b4602f 0.24rem 0.42rem, transparent 0.46rem),
      linear-gradient(160deg, #f3e2b8, #e6cd96);
    clip-path: polygon(0.8rem 0, calc(100% - 0.8rem) 0, 100% 0.8rem, 100% 100%, 0 100%, 0 0.8rem);
  }

  .price { margin-left: 1.25rem; font-size: 1.7rem }
  .verdict { font-size: 0.85rem; line-height: 1.15 }
  .seams, footer { grid-column: 1 / -1; flex-wrap: wrap; justify-content: space-between; gap: 0.2rem 0.3rem; width: 100% }
  footer > * { flex: auto }
  label, button, .button { gap: 0.3rem; font-size: 0.8rem }
  button, .button { height: 1.9rem; min-height: 0; padding: 0 0.5rem }
}
