.overview { display: flex; flex-wrap: wrap-reverse; gap: 1rem 1.75rem }
.overview > :global(.preview) { flex: 3 1 24rem }
.facts { flex: 2 1 17rem; display: grid; align-content: center; gap: 0.4rem }

dl { display: grid; grid-template-columns: auto 1fr; gap: 0; margin: 0.5rem 0 0 }
dt, dd { margin: 0; padding: 0.5rem 0; border-top: 1px solid var(--border); line-height: 1.5rem }
dt { color: var(--muted-foreground); font-weight: 400 }
dd { font-size: 1.05rem; font-weight: 600; text-align: end }

.advice { display: grid; gap: 0.5rem }

/* It stays on the page while it's empty, so that a screen reader notices the first warning. */
.advice:not(:has(p)) { position: absolute }
