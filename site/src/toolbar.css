.toolbar { display: flex; flex-wrap: wrap; justify-content: center; gap: 0.4rem 1.5rem }
.actions { display: flex; gap: 0.15rem }

.tools button { min-width: 6.5rem }
.tools button[aria-pressed="true"] { background: var(--primary); color: var(--primary-foreground) }
