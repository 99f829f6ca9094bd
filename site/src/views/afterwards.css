.afterwards {
  display: grid;
  justify-items: start;
  gap: .5rem;
  padding: 1rem clamp(1rem, 4vw, 2.5rem) 1.25rem;
  border: 1px dashed var(--muted-foreground);
  border-radius: 1rem;
  break-inside: avoid;
}

h3 { margin: 0; font: 600 1.15rem var(--font-heading) }
.afterwards p { margin: 0 }
.today { font-weight: 600 }

.closed-notice { padding: .6rem 1rem; border-radius: 1rem; background: var(--open-wash); color: inherit }
