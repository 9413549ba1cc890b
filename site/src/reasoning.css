.part { display: grid; gap: 0.75rem }
.part > *, h3 { margin: 0 }
h3 { font-family: var(--font-sans); font-size: 1rem }
ul, ol { display: grid; gap: 0.5rem; margin: 0; padding: 0; list-style: none }

li {
  display: grid;
  grid-template-columns: auto minmax(0, 1fr);
  gap: 0.875rem;
  margin: 0;
  padding: 0.875rem 1rem;
  border: 1px solid var(--border);
  border-radius: var(--radius);
  background: var(--card);
  break-inside: avoid;
}

li .why { margin-block: 0.125rem 0.5rem }
.why { color: var(--muted-foreground) }

.marker {
  display: grid;
  place-items: center;
  width: 1.875rem;
  height: 1.875rem;
  border-radius: 50%;
  background: var(--pencil-wash);
  color: var(--pencil);
  font-weight: 700;
}

.steps li:hover { border-color: var(--pencil) }
.conflicts li { border-color: var(--raddle) }
.conflicts .marker { background: var(--raddle-wash); color: var(--raddle) }
.suggestion { padding: 0.75rem 1rem; border-radius: var(--radius); background: var(--raddle-wash) }

dl { display: grid; grid-template-columns: auto 1fr; gap: 0.25rem 1rem; margin: 0 }
dt { color: var(--foreground); font-size: inherit; font-weight: 600 }
dd { margin: 0 }
