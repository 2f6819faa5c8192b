.status-bar {
  display: flex;
  align-items: center;
  gap: 0.5rem;
  min-height: 2.75rem;
  padding: 0.25rem 1rem;
  border-bottom: 1px solid var(--border);
  background: var(--success-soft);
  color: var(--success);
}

.status-bar.unfit { background: var(--destructive-soft); color: var(--destructive) }
.status-bar p { margin: 0 }
.status-bar .link { flex: none; color: inherit; text-decoration: underline }
nav { display: flex; margin-inline-start: auto }

@media (width < 48rem) {
  .unfit nav { display: none }

  /* The warning takes a line of its own. */
  .status-bar { flex-wrap: wrap; row-gap: 0.25rem }
  #fitness { flex: 1 1 0; max-width: max-content }
}

@media screen {
  .preview { display: grid; grid-template: auto minmax(0, 1fr) / minmax(0, 1fr); height: 100% }
  .desk { position: relative; overflow: auto; padding: clamp(0.5rem, 2vw, 1.75rem); background: var(--accent) }
}
