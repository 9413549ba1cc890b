.figures { gap: 0.75rem }
.figures hgroup p { font-size: 0.875rem }
.figures > button { width: 100%; min-height: 2.75rem }
.day-total { padding-top: 0.75rem; border-top: 2px solid var(--foreground) }
small { display: block; margin-top: 0.125rem; text-align: end }
