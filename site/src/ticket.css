.ticket {
  position: absolute;
  top: 50%;
  left: 26%;
  display: grid;
  justify-items: center;
  gap: 0.6rem;
  width: 19.5rem;
  padding: 3.2rem 1.25rem 1.4rem;
  translate: -50% -50%;
  rotate: -2.5deg;
  color: #35261a;
  text-align: center;
  background:
    radial-gradient(circle at 50% 1.6rem, var(--mat) 0.38rem, #b4602f 0.42rem 0.72rem, transparent 0.76rem),
    linear-gradient(160deg, #f3e2b8, #e6cd96);
  clip-path: polygon(2.4rem 0, calc(100% - 2.4rem) 0, 100% 2.4rem, 100% 100%, 0 100%, 0 2.4rem);
  animation: arrive 600ms 900ms ease-out backwards;
}

h3 { margin: 0; font-size: 0.85rem; letter-spacing: 0.16em; text-transform: uppercase }
p { margin: 0 }
.price { font: 700 4rem/1 var(--font-heading) }
.verdict { font: italic 1.1rem/1.3 var(--font-heading); text-wrap: balance }
.seams { display: flex; align-items: center; gap: 0.75rem }
footer { display: flex; gap: 0.5rem; margin-top: 0.4rem }

@keyframes arrive {
  from { opacity: 0; rotate: -10deg }
}

@media (orientation: portrait) {
  .ticket { top: 26%; left: 50% }
}

@media (width < 46rem), (height < 36rem) {
  .ticket { gap: 0.25rem; width: 18rem; padding: 2.6rem 0.5rem 0.7rem }
  h3 { display: none }
  .price { font-size: 2.2rem }
  .verdict { font-size: 0.95rem }
  footer { margin-top: 0 }
}
