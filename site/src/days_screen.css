.open-days {
  display: grid;
  grid-template-columns: repeat(auto-fill, minmax(min(19rem, 100%), 1fr));
  gap: 1rem;
  padding: 0;
  list-style: none;
}

.open-days > li { display: grid; margin: 0 }
.day-card { display: flex; flex-direction: column; gap: 0.25rem; color: inherit; text-decoration: none }
.day-card:hover { border-color: var(--primary) }
.day-card > * { margin: 0 }
.day-card > .row { justify-content: space-between }
.day-card h2 { font-size: 1.25rem; overflow-wrap: anywhere }
.day-card dl { display: flex; gap: 1.75rem; margin-block: 0.75rem auto }
.day-card dt { color: var(--muted-foreground); font-size: 0.75rem; font-weight: 400 }
.day-card dd { margin: 0; font-size: 1.25rem; font-weight: 600 }

.day-card > .task {
  display: flex;
  align-items: center;
  justify-content: space-between;
  margin-top: 0.75rem;
  padding-top: 0.75rem;
  border-top: 1px solid var(--border);
  color: var(--primary-text);
  font-weight: 600;
}
