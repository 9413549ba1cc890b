.verdict {
  display: flex;
  flex-wrap: wrap;
  align-items: center;
  gap: 0.75rem 1rem;
  padding: 1rem 1.25rem;
  border-radius: var(--radius);
  background: var(--muted);
}

.verdict > p { flex: 1 1 16rem; margin: 0; font-weight: 500 }
.accepted { background: var(--board); color: var(--chalk) }

@media print {
  .accepted { background: none; color: inherit }
  button { display: none }
}
