h3 { margin: 0; font-family: var(--font-sans); font-size: 1rem; overflow-wrap: anywhere }
p { margin-block: 0.125rem 0.5rem; color: var(--muted-foreground) }
ul { margin: 0 }
