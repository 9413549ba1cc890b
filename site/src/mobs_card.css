.mob-form { display: grid; grid-template-columns: 1fr auto; align-items: end; gap: 0.75rem; width: 100% }
.mob-form > :global(div) { grid-column: 1 / -1 }
.editor { grid-template-columns: auto 1fr }
.editor > label { grid-column: 1 / -1 }
.mobs > li { gap: 0.25rem; overflow-wrap: anywhere }
.mob-form > button { align-self: end }
.link-field { grid-column: 1 / -1; min-width: 0 }
.link-field select { width: 100%; min-width: 0 }
