.details { max-width: none }
.fields, .codes { display: grid; grid-template-columns: repeat(auto-fit, minmax(min(13rem, 100%), 1fr)); gap: 0.75rem }
.codes { gap: 0.5rem }

.code {
  display: flex;
  align-items: start;
  gap: 0.6rem;
  margin: 0;
  padding: 0.65rem 0.75rem;
  border: 1px solid var(--rule);
  border-radius: var(--radius);
  background: var(--paper);
  cursor: pointer;
}

.code:has(:checked) { border-color: var(--paid); background: var(--paid-soft) }
.code input { margin-top: 0.2rem }
.code small { display: block; color: var(--muted-foreground); line-height: 1.35 }
