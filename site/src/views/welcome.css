.welcome {
  display: grid;
  grid-template-columns: 1.15fr 1fr;
  gap: 2rem 4rem;
  align-items: center;
  padding-block: 8vh;
}

.stack { --gap: 1.25rem }
h1 { font-size: clamp(1.8rem, 4vw, 2.6rem); line-height: 1.15 }
.welcome :global(form footer) { justify-content: start; padding-top: 0; border: 0 }
.lead { color: var(--muted-foreground); font-size: 1.1rem }

.sketch {
  display: grid;
  grid-template-columns: 1fr 1fr;
  gap: .6rem 1rem;
  padding: 1.5rem;
  border: 1px solid var(--border);
  border-radius: 1rem;
  background: var(--card);
  box-shadow: 0 1.5rem 3rem -1.5rem rgb(60 40 10 / .25);
}

.sketch b { color: var(--parent); font: 600 1.2rem var(--font-heading) }

.sketch p {
  display: flex;
  flex-wrap: wrap;
  justify-content: space-between;
  gap: 0 .5rem;
  margin: 0;
  padding: .75rem;
  border-radius: .5rem;
  background: var(--parent-wash);
}

.sketch .doubted { outline: 1.5px dashed var(--open); background: var(--open-wash) }
.sketch del { color: var(--muted-foreground) }

.sketch small {
  grid-column: 1 / -1;
  margin-bottom: .6rem;
  color: var(--muted-foreground);
  text-align: center;
}

.outcome {
  grid-column: 1 / -1;
  padding-top: 1rem;
  border-top: 3px double var(--border);
  text-align: center;
}

.outcome strong { display: block; font: 600 1.5rem var(--font-heading) }

@media (max-width: 52rem) {
  .welcome { grid-template-columns: 1fr; padding-block: 1rem }
}
