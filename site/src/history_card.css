.note-form { gap: 0.5rem }
.history { display: grid; gap: 0.875rem; margin: 0; padding: 0; list-style: none }
.history li { margin: 0; padding-inline-start: 0.75rem; border-inline-start: 2px solid var(--border) }
.history p { margin: 0; overflow-wrap: anywhere }
.detail { font-size: 0.875rem; white-space: pre-line }
.when { color: var(--muted-foreground); font-size: 0.75rem }
.link { align-self: start; justify-self: start }
