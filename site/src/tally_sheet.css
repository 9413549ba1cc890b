.sheet { gap: 0.5rem }

.paper {
  overflow-x: auto;
  border: 1px solid var(--border);
  border-radius: var(--radius);
  background: var(--card);
}

table { width: 100%; margin: 0; border-collapse: separate; border-spacing: 0 }

th, td {
  padding: 0.5rem 0.75rem;
  border: 0;
  border-bottom: 1px solid var(--border);
  background: var(--card);
  text-align: center;
  vertical-align: middle;
}

tr > * + * { border-inline-start: 1px solid var(--border) }
tfoot tr > * { border-top: 2px solid var(--foreground); border-bottom: 0 }
th { color: var(--foreground); font-size: 0.9375rem; font-weight: 600; white-space: normal }
thead th { background: var(--board); color: var(--chalk); border-color: var(--board-line) }

/* The names stay in view while a wide sheet scrolls. */
tr > :first-child { position: sticky; inset-inline-start: 0; text-align: start }

td {
  height: 3.5rem;
  font-size: 1.25rem;
  font-variant-numeric: tabular-nums;
  line-height: 1.2;
  white-space: nowrap;
}

td small { display: block; font-size: 0.75rem; font-weight: 400 }
td small:not(.success) { color: var(--muted-foreground) }
td.total, tfoot th { background: var(--muted); font-weight: 600 }
tr > .total:last-child { border-inline-start: 2px solid var(--foreground) }
td.filled { background: var(--pencil-wash) }
td.blank, .added { color: var(--muted-foreground); font-weight: 400 }
td.blank { background: repeating-linear-gradient(135deg, var(--card) 0 6px, var(--muted) 6px 12px) }
td.conflict { background: var(--raddle-wash); color: var(--raddle) }
td.conflict > small { color: inherit; font-weight: 600 }
td.lit { box-shadow: inset 0 0 0 2px var(--pencil) }

@media (max-width: 40rem) {
  th, td { padding: 0.375rem }
  th { font-size: 0.8125rem }
  td { font-size: 1.0625rem }
  td small { font-size: 0.6875rem }
  td.conflict small { white-space: normal }
}
