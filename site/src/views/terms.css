.categories {
  display: grid;
  grid-template-columns: repeat(auto-fill, minmax(min(100%, 19rem), 1fr));
  gap: 1rem;
}

.columns { --gap: 1rem; align-items: stretch }

.panel {
  padding: 1.25rem;
  border: 1px solid var(--border);
  border-radius: 1rem;
  background: var(--card);
}

.category { display: flex; flex-direction: column; gap: .4rem }
.category header { margin-bottom: .5rem }
.category h2 { flex: 1; margin: 0 }
.percents { display: flex; justify-content: space-between; gap: 1rem; margin: 0 }
.percents span { color: var(--parent); font-weight: 600 }

ul {
  display: grid;
  gap: .35rem;
  margin: .35rem 0 0;
  padding-left: 1.1rem;
  color: var(--muted-foreground);
  font-size: .9rem;
}

.add {
  display: flex;
  align-items: center;
  justify-content: center;
  gap: .5rem;
  min-height: 5rem;
  border: 1px dashed var(--input);
  border-radius: 1rem;
  color: var(--muted-foreground);
}
