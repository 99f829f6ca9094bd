@import "stet/look";

@palette { color: #2f6b57; gray: warm }

:root {
  --font-heading: Charter, "Bitstream Charter", "Iowan Old Style", Georgia, serif;
  --font-size: 15px;
  --paper: light-dark(#f8f5ef, #161513);
  scroll-padding-top: 6rem;

  /* Neither parent gets a color that means right or wrong. Green and amber are kept for marks. */
  --first-parent: light-dark(#2c5f9b, #93bdf0);
  --second-parent: light-dark(#8a4580, #e2a6d8);
  --agreed: light-dark(#2f6b57, #74c7a7);
  --open: light-dark(#b57d14, #d9a84a);
  --open-wash: light-dark(#fdf4df, #332a17);
}

.first-parent { --parent: var(--first-parent) }
.second-parent { --parent: var(--second-parent) }
.first-parent, .second-parent { --parent-wash: color-mix(in srgb, var(--parent) 8%, var(--card)) }

h2 { font-family: var(--font-heading); font-size: 1.3rem }

dialog:has(form) { width: 34rem }
dialog form { gap: 1rem }

.page { max-width: 68rem; margin-inline: auto; padding: 0 1rem 5rem; overflow-wrap: anywhere }
.amount { align-self: start; white-space: nowrap }
.roomy { gap: 1.5rem }

.two-up {
  display: grid;
  grid-template-columns: repeat(2, minmax(0, 1fr));
  align-items: start;
  gap: 1rem;
}

.notice {
  display: flex;
  flex-wrap: wrap;
  align-items: center;
  justify-content: center;
  gap: .5rem .75rem;
  margin: 0;
  color: var(--muted-foreground);
}

@media screen {
  :root { background: var(--paper) }
}

@media print {
  .page { padding-bottom: 0 }
  .screen-only { display: none !important }
}
