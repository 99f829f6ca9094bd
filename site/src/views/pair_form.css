fieldset { display: grid; gap: .35rem; min-width: 0; margin: 0; padding: 0; border: 0 }

/* A long list scrolls by itself, so the second question stays close. */
.offered { display: grid; gap: .35rem; max-height: 30dvh; overflow-y: auto }

.choice {
  display: grid;
  grid-template-columns: auto minmax(0, 1fr);
  align-items: center;
  gap: .6rem;
  padding: .15rem .15rem .15rem .6rem;
  border: 1px solid var(--border);
  border-radius: .65rem;
  font-weight: 400;
  cursor: pointer;
}

.choice:has(:checked) { border-color: var(--primary) }
.outcome { margin: 0 }
