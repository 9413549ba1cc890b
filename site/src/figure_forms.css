.figures { gap: 0.75rem }
.figures hgroup p { font-size: 0.875rem }

/* The fields are large, since they're filled in on a phone with greasy hands. */
.figure-field { display: grid; grid-template-columns: 1fr 6.5rem; align-items: center; overflow-wrap: anywhere }
.figure-field > * { grid-area: auto }
.figure-field input { min-height: 2.75rem; font-size: 1.25rem; font-weight: 600; text-align: end }
.figures > button { width: 100%; min-height: 2.75rem }
.day-total { padding-top: 0.75rem; border-top: 2px solid var(--foreground) }
small { display: block; margin-top: 0.125rem; text-align: end }
