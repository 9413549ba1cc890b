.note-form {
  display: grid;
  grid-template-columns: minmax(0, 1fr) auto;
  align-items: start;
  gap: 0.5rem;
  max-width: none;
}

.note-form textarea { min-height: 2rem }
.history { display: grid; gap: 0.875rem; margin: 0; padding: 0; list-style: none }

.history li {
  display: grid;
  grid-template-columns: minmax(0, 1fr) auto;
  align-items: baseline;
  gap: 0 1rem;
  margin: 0;
  padding-inline-start: 0.75rem;
  border-inline-start: 2px solid var(--border);
}

.history p { margin: 0; overflow-wrap: anywhere }
.detail { grid-column: 1 / -1; font-size: 0.875rem; white-space: pre-line }
.difference { white-space: nowrap }
.when { color: var(--muted-foreground); font-size: 0.75rem }
.link { align-self: start; justify-self: start }
