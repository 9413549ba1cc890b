/* A person's own form comes first on a phone, and is beside the sheet on a wide screen. */
.day { display: grid; grid-template-columns: minmax(0, 1fr); gap: 1.5rem; align-items: start }
.day > .stack { min-width: 0; gap: 1.5rem }

@media (min-width: 62rem) {
  .day { grid-template-columns: minmax(0, 1fr) 21rem; grid-template-rows: auto 1fr; gap: 0 2rem }
  .sheet-side { grid-area: 1 / 1 / 3 }
  .own-part { margin-bottom: 1.5rem }
}
