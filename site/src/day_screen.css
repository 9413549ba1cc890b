.day { display: grid; grid-template-columns: minmax(0, 1fr); gap: 1.5rem; align-items: start }
.column, .sheet-part { display: grid; grid-template-columns: minmax(0, 1fr); gap: 1.5rem }

/* On a phone it's all one column, which starts with a person's own form. */
@media not (min-width: 62rem) {
  .column { display: contents }
  .own-part { order: -1 }
  .history-part { order: 1 }
}

@media screen and (min-width: 62rem) {
  .day { grid-template-columns: minmax(0, 1fr) 21rem; gap: 2rem }
}

/* A printout is for the farmer's records, so it has only the sheet and its reasoning. */
@media print {
  .column.beside, .history-part, header .button { display: none }
}
