.welcome { display: grid; grid-template-columns: minmax(0, 1fr); align-content: start; min-height: 100dvh }

.pitch {
  display: grid;
  align-content: center;
  gap: 1.25rem;
  padding: clamp(1.5rem, 5vw, 5rem);
  background: var(--board);
  color: var(--chalk);
}

.pitch > * { max-width: 34rem; margin: 0 }
.pitch > a { color: inherit; font-weight: 600; text-decoration: underline }
.name { display: flex; align-items: center; gap: 0.5rem; font-size: 1.125rem; font-weight: 600 }
.slogan { font: 700 clamp(1.75rem, 3.6vw, 2.75rem) / 1.1 var(--font-heading) }
.sample { padding: 0.75rem; border-radius: var(--radius); background: var(--background); color: var(--foreground) }
.form-side { display: grid; align-content: center; padding: 1.5rem }
.guide { max-width: 48rem }
.guide .stack { gap: 1.5rem }

@media (min-width: 56rem) {
  .welcome { grid-template-columns: 1.2fr 1fr; align-content: stretch }
}
