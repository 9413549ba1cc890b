/* The fields are large, since they're filled in on a phone with greasy hands. */
.figure-field { display: grid; grid-template-columns: 1fr 6.5rem; align-items: center; overflow-wrap: anywhere }
.figure-field > * { grid-area: auto }
.figure-field input { min-height: 2.75rem; font-size: 1.25rem; font-weight: 600; text-align: end }
