.length { display: inline-flex; flex: none; align-items: center; gap: 3px }
input { width: 3rem; min-height: 0; padding: 3px 5px; text-align: end }
small { color: var(--muted-foreground) }
