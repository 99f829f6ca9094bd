.suggestions {
  display: grid;
  grid-template-columns: repeat(auto-fill, minmax(min(100%, 19rem), 1fr));
  gap: 1rem;
}

.suggestion {
  display: flex;
  flex-direction: column;
  gap: .4rem;
  padding: 1rem;
  border: 1px solid var(--border);
  border-radius: 1rem;
  background: var(--card);
}

h2 { display: flex; align-items: center; gap: .5rem; margin: 0 0 .25rem; font-size: 1.05rem }

.answers button { max-width: 100%; height: auto; padding-inline: .55rem; white-space: normal }
.answers { display: flex; flex-wrap: wrap; gap: .35rem; margin-top: auto; padding-top: .35rem }
