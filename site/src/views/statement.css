.statement {
  --background: var(--card);
  display: grid;
  grid-template-columns: minmax(0, 1fr);
  gap: 2rem;
}

header {
  display: flex;
  flex-wrap: wrap;
  align-items: center;
  justify-content: space-between;
  gap: 1rem;
}

h2 { font-size: 1.7rem }
h3 { margin: 0 0 .75rem; font: 600 1.15rem var(--font-heading); break-after: avoid }
.statement .closed-on { display: flex; align-items: center; gap: .4rem; color: inherit; font-weight: 600 }
.columns { gap: 2rem 3rem }

.working dl { margin: 0 }

.working div {
  display: flex;
  flex-wrap: wrap;
  justify-content: end;
  gap: 0 1rem;
  padding-block: .45rem;
  border-top: 1px solid var(--border);
  break-inside: avoid;
}

.working dt { flex: 1 1 6rem; color: inherit; font: inherit }
.working dd { align-self: start; margin: 0; font-variant-numeric: tabular-nums; white-space: nowrap }
.working .total { border-top-color: currentColor; border-bottom: 3px double; font-weight: 600 }
.working small { display: block }

.changes { margin-bottom: .5rem; padding-left: .75rem; border-left: 3px solid var(--open) }
.changes h4 { margin: 0; padding-block: .45rem; font-size: 1rem; font-weight: 600; break-after: avoid }

.cap {
  display: flex;
  flex-wrap: wrap;
  justify-content: space-between;
  gap: .3rem .75rem;
  margin-bottom: 1rem;
  font-size: .9rem;
}

.gauge {
  width: 100%;
  border-radius: 1rem;
  background: var(--border);
  overflow: hidden;
  print-color-adjust: exact;
}

.gauge div { height: .4rem; background: var(--parent) }

/* An amount's column is as wide as it needs, and the others wrap to make room. */
.statement :global(td.numeric) { max-width: none }
.statement :global(td.wrap:not(:first-child)) { min-width: 4.5rem }
.statement :global(th) { white-space: normal }

/* Up to 48rem the rows are cards. */
@media screen and (48rem < width <= 58rem) {
  .statement :global(:is(th, td)) { font-size: .85rem }
  .statement :global(:is(th, td):not(:first-child)) { width: 14% !important; padding-inline: .6rem 0 }
  .statement :global(td:first-child) { min-width: 6rem }
}

@media screen and (max-width: 22rem) {
  .statement :global(td.numeric) { font-size: .8rem }
}

.what { display: grid; white-space: normal }
.what small { font-weight: 400 }
.remarks { font-style: italic }

@media screen {
  .statement {
    padding: clamp(1rem, 4vw, 2.5rem);
    border: 1px solid var(--border);
    border-radius: 1rem;
    background: var(--card);
  }
}

/* Paper is narrow, so the item gets whatever the other columns don't need. */
@media print {
  .statement { gap: 1.25rem }
  .statement :global(table) { min-width: 0 !important; table-layout: auto }
  .statement :global(:is(th, td, small)) { font-size: .8rem }

  .statement :global(:is(col, th, td):not(:first-child)) {
    width: 13% !important;
    min-width: 0 !important;
    padding-inline: .5rem 0;
  }

  .statement :global(td:first-child) { min-width: 4rem }
}

/* The table's own cards are only for screens, and small paper has no room for six columns. */
@media print and (max-width: 38rem) {
  .statement :global(thead) { display: none }
  .statement :global(tr) { display: grid; padding-block: .4rem; border-top: 1px solid var(--border) }
  .statement :global(td:not(:first-child)::before) { content: attr(data-label) ": " }

  .statement :global(tbody tr td:nth-child(n)) {
    width: auto !important;
    max-width: none;
    height: auto;
    padding: 0;
    border: 0;
    text-align: start;
    white-space: normal;
  }
}
