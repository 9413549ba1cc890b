.periods, form { display: flex; flex-flow: row wrap; align-items: end; gap: 0.75rem }
.periods { justify-content: space-between }
form > button { align-self: end }

@media print {
  .periods, header button { display: none }
}
