/* It stays in view, so that the agreed amount can be watched while items far down are marked. */
.sections {
  position: sticky;
  top: 0;
  z-index: 5;
  display: flex;
  flex-wrap: wrap;
  align-items: center;
  justify-content: space-between;
  gap: 0 1rem;
  border-bottom: 1px solid var(--border);
  background: var(--paper);
}

.sections :global([role=tablist]) { border: 0; box-shadow: none }
.sections :global([role=tab]) { min-height: 2.75rem; font-size: 1rem }
main :global([role=tabpanel]) { margin: 0; padding: 0 }
.running { margin: .35rem 0; color: var(--muted-foreground); font-size: .875rem }
.running b { color: var(--foreground) }
