.mention {
  display: grid;
  grid-template-columns: minmax(0, 1fr) auto;
  column-gap: .75rem;
  padding: .35rem .65rem;
  border-radius: .5rem;
  background: var(--parent-wash);
  font-size: .875rem;
}

/* The parent and the date run on under the amount, so that they fit one line on a phone. */
.mention > :first-child { display: contents }
.mention small { grid-area: 2 / span 2; color: var(--parent) }
