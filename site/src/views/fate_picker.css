.fates { display: flex; gap: 0.25rem }

.fates label {
  position: relative;
  display: block;
  flex: 1 1 auto;
  padding: 0.3rem 0.6rem;
  border: 1px solid var(--rule);
  border-radius: var(--radius);
  color: var(--muted-foreground);
  font-size: 0.8rem;
  text-align: center;
  cursor: pointer;
}

/* The radio button covers its label, unseen, so that the whole label is what gets clicked. */
.fates input { position: absolute; inset: 0; width: 100%; height: 100%; margin: 0; opacity: 0; cursor: pointer }
.fates label:has(:focus-visible) { outline: 2px solid var(--ring); outline-offset: 1px }
.fates label:has(:checked) { border-color: currentColor; font-weight: 600 }
.fates .fate-living:has(:checked) { background: var(--paid-soft); color: var(--paid) }
.fates .fate-died_earlier:has(:checked) { background: var(--secondary); color: var(--foreground) }
.fates .fate-unknown:has(:checked) { background: var(--held-soft); color: var(--held) }
