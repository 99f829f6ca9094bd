.balance {
  padding: 1.25rem 1.5rem 1rem;
  border: 1px solid var(--border);
  border-radius: 1rem;
  background: var(--card);
  print-color-adjust: exact;
}

dl { display: flex; flex-wrap: wrap; justify-content: space-between; gap: .75rem 2rem; margin: 0 }

dt {
  display: flex;
  align-items: center;
  gap: .5rem;
  color: var(--muted-foreground);
  font-size: .875rem;
}

dd { margin: .15rem 0 0; font: 1.15rem/2.2rem var(--font-heading) }
#agreed { font-size: 1.8rem; font-weight: 600 }

.key-agreed, .marker {
  width: .75rem;
  aspect-ratio: 1;
  border-radius: 50%;
  background: var(--agreed);
}

.key-open { width: 1.25rem; height: .75rem }

.key-open, .band {
  border: 1px solid var(--open);
  border-radius: .25rem;
  background: repeating-linear-gradient(135deg, var(--open) 0 1px, var(--open-wash) 1px 6px);
}

.range-line {
  position: relative;
  display: flex;
  justify-content: space-between;
  gap: 1rem;
  padding-top: 3rem;
  font-size: .8rem;
}

.axis, .band, .zero, .marker { position: absolute; top: 2.1rem; translate: 0 -50% }
.axis { width: 100%; height: 2px; background: var(--border) }
.band { height: 1rem }
.zero { width: 2px; height: 1.5rem; translate: -50% -50%; background: var(--muted-foreground) }

.zero span {
  position: absolute;
  bottom: 100%;
  translate: -50%;
  color: var(--muted-foreground);
  white-space: nowrap;
}

.marker { width: 1.15rem; translate: -50% -50%; box-shadow: 0 0 0 3px var(--card) }

.caveat, .waiting {
  margin: .25rem 0 0;
  color: var(--muted-foreground);
  font-size: .8rem;
  text-align: center;
}

.toward { color: var(--parent); font-weight: 600 }

@media (prefers-reduced-motion: no-preference) {
  .band, .zero, .marker { transition: left .3s, width .3s }
}

@media (max-width: 40rem) {
  .balance { padding: 1rem }
  dd { font-size: 1rem; line-height: 1.35 }
  #agreed { font-size: 1.35rem }
}
