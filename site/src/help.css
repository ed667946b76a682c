.help { width: min(42rem, 100vw - 1rem); max-width: none }

.samples { display: grid; grid-template-columns: repeat(3, 1fr); gap: 0.9rem }
figure { margin: 0 }
figure svg { display: block; width: 100%; height: auto; border-radius: 0.4rem }
figcaption { margin-top: 0.4rem; font-size: 0.85rem; line-height: 1.3 }
figcaption strong { display: block; color: var(--foreground) }
.seam { stroke: var(--mat); stroke-width: 0.04 }
