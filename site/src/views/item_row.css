.item-row {
  display: grid;
  grid-template: "slip day shares" / minmax(0, 1fr) var(--spine) minmax(0, 1fr);
  align-items: center;
}

.item-row.right { grid-template-areas: "shares day slip" }
p { margin: 0 }

/* A line down the middle ties the dates of an expense's items together. */
.item-row { position: relative }

.item-row::before {
  content: "";
  position: absolute;
  inset: -.25rem auto -.25rem 50%;
  border-left: 1px solid var(--input);
}

.item-row:first-child::before { top: 50% }
.item-row:last-child::before { bottom: 50% }

/* The columns show whose item it is, so its name is there just for screen readers. */
@media not (max-width: 46rem) {
  .whose { position: absolute; width: 1px; height: 1px; overflow: hidden; clip-path: inset(50%) }
}

.whose { color: var(--parent); font-weight: 600 }

.day {
  position: relative;
  grid-area: day;
  padding-block: .25rem;
  background: var(--card);
  color: var(--muted-foreground);
  font-size: .8rem;
  text-align: center;
}

.slip {
  grid-area: slip;
  display: grid;
  grid-template-columns: minmax(0, 1fr);
  gap: .4rem;
  padding: .65rem .85rem;
  border: 1px solid transparent;
  border-radius: .6rem;
  background: var(--parent-wash);
}

.doubted { border: 1px dashed var(--open); background: var(--open-wash) }
.faded { gap: 0; border: 1px solid var(--border); background: none; color: var(--muted-foreground) }
.struck .headline { text-decoration: line-through }
.headline { display: flex; flex-wrap: wrap; justify-content: end; gap: 0 1rem; font-weight: 600 }
.headline > :first-child { flex: 1 1 4rem }
.faded .headline { font-weight: 400 }
.amount { font-variant-numeric: tabular-nums }
.about { flex: 1 1 auto; color: var(--muted-foreground); font-size: .82rem }
.terms-remark { font-size: .82rem; font-style: italic }
.flags, .foot { display: flex; flex-wrap: wrap; align-items: center; gap: .35rem }

.flags .badge {
  border: 1px solid color-mix(in srgb, var(--open) 35%, transparent);
  max-width: 100%;
  height: auto;
  white-space: normal;
}

.foot { justify-content: end }
.buttons { display: flex; flex-wrap: wrap; justify-content: end; gap: .35rem }
.question { font: italic 1rem var(--font-heading) }

.mark { border: 1px solid var(--border); background: var(--card) }

.agree[aria-pressed=true] {
  border-color: transparent;
  background: var(--agreed);
  color: var(--card);
}

.doubt[aria-pressed=true] { border-color: var(--open); color: var(--foreground) }

.shares {
  grid-area: shares;
  display: flex;
  flex-wrap: wrap;
  justify-content: space-between;
  gap: .3rem 1rem;
  width: min(100%, 18rem);
  color: var(--muted-foreground);
  font-size: .8rem;
}

.right .shares { justify-self: end }
.shares small { width: 100%; font-size: inherit; font-style: italic; text-align: center }
.shares b { color: var(--foreground); font-weight: 500; white-space: nowrap }

/* On a phone the lists share one column, and each item leans to its parent's side. */
@media (max-width: 46rem) {
  .item-row, .item-row.right { grid-template: "day" "slip" "shares" / minmax(0, 1fr); gap: .35rem }
  .item-row::before { content: none }
  .left { margin-right: 1.5rem }
  .right { margin-left: 1.5rem }
  .day { padding: 0; text-align: start }
  .right .day { text-align: end }
  .shares { width: 100%; padding-inline: .5rem }
}

@media (max-width: 24rem) {
  .left { margin-right: .5rem }
  .right { margin-left: .5rem }
  .mark { padding-inline: .4rem }
}
