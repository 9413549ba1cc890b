.people { display: grid; grid-template-columns: minmax(0, 1fr); gap: 2rem 3rem; align-items: start }
.people > .stack { gap: 1.5rem }
li { flex-wrap: wrap; overflow-wrap: anywhere }
li > div { flex: 1 1 9rem }

@media (min-width: 62rem) {
  .people { grid-template-columns: minmax(0, 1fr) 21rem }
}
