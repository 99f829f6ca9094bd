.lists {
  --spine: 4.5rem;
  border: 1px solid var(--border);
  border-radius: 1rem;
  background: var(--card);
}

.lists > header {
  display: grid;
  grid-template-columns: 1fr var(--spine) 1fr;
  align-items: center;
  padding: 1rem 1.25rem;
}

.swap { place-self: center; border-radius: 50% }

.list-head {
  display: flex;
  flex-wrap: wrap;
  align-items: center;
  justify-content: space-between;
  gap: .5rem;
}

.list-head h2 { color: var(--parent); font-size: 1.3rem }
.list-head p { margin: 0; font-size: .875rem }

.thread {
  display: grid;
  gap: .5rem;
  margin: 0;
  padding: .75rem 1.25rem;
  border-top: 1px solid var(--border);
  list-style: none;
}

.nothing {
  margin: 0;
  padding: 3.5rem 1.5rem;
  border-top: 1px solid var(--border);
  color: var(--muted-foreground);
  text-align: center;
}

.lists > footer {
  display: grid;
  justify-items: center;
  gap: .4rem;
  padding: 1rem;
  border-top: 1px solid var(--border);
}

@media (max-width: 46rem) {
  .lists > header { display: flex; flex-wrap: wrap; gap: .75rem 0; align-items: stretch; padding: .75rem }
  .swap { align-self: start }
  .list-head { flex: 1; flex-direction: column; align-items: start }
  .list-head.right { align-items: end; text-align: end }
  .thread { padding-inline: .75rem }
  .list-head .row { gap: 0 }
  .list-head button { padding-inline: .45rem; font-size: .85rem }
}
