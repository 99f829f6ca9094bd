.top-bar {
  display: grid;
  grid-template-columns: 1fr auto 1fr;
  align-items: center;
  padding-block: 1rem;
}

.wordmark { display: flex; align-items: center; gap: .6rem; font: 600 1.2rem var(--font-heading) }
.rings { display: flex }

.rings::before, .rings::after {
  content: "";
  width: 1.3rem;
  height: 1.3rem;
  border-radius: 50%;
  opacity: .8;
}

.rings::before { background: var(--first-parent) }
.rings::after { margin-left: -.5rem; background: var(--second-parent) }
.stepper, .tools { display: flex; align-items: center }
.tools { grid-column: 3; justify-content: end }
h1 { min-width: 7.5em; margin: 0; font-size: 1.2rem; text-align: center; white-space: nowrap }

@media (max-width: 40rem) {
  .top-bar { grid-template-columns: auto auto 1fr }
  .wordmark:has(+ .stepper) { display: none }
  h1 { font-size: 1rem }
}
