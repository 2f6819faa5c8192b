.step {
  display: grid;
  flex: 1;
  grid-template-columns: auto minmax(0, 1fr) auto;
  align-items: center;
  gap: 0.25rem 0.5rem;
  min-width: 0;
}

.step-number {
  padding: 0.125rem 0.4rem;
  border-radius: 0.3rem;
  background: var(--kind);
  color: var(--background);
  font-size: 0.8125rem;
  font-weight: 700;
}

.instruction, .power { display: flex; align-items: center; gap: 0.375rem }
.instruction { flex-wrap: wrap }
.instruction select { width: 9.25rem; font-weight: 600 }
.instruction .input { width: 6.5rem }
.input input { width: 100%; min-width: 0 }
.instruction :disabled { opacity: 0.8 }
.instruction :is(select:disabled, .input:has(:disabled)) { border-color: var(--border); background-color: transparent }
.long-wait { font-size: 0.8125rem }

.outcome, .note { grid-column: 2 / -1; font-size: 0.8125rem }
.outcome { display: flex; flex-wrap: wrap; align-items: center; gap: 0.125rem 0.625rem; min-height: 1.5rem; margin: 0 }
.levels { margin-inline-start: auto }

.note {
  min-height: 0;
  margin-inline-start: -0.3rem;
  padding: 0.125rem 0.25rem;
  color: var(--muted-foreground);
  resize: none;
}

.note:not(:hover, :focus) { border-color: transparent; background: none; box-shadow: none }

.gauge { display: flex; width: 3.5rem; height: 0.875rem; padding: 1px; border: 1px solid var(--input); border-radius: 3px }
.kept { background: color-mix(in srgb, var(--resting) 35%, transparent) }
.moved { background: var(--kind) }

@container (width < 33rem) {
  .step { align-items: start }
  .step-number { margin-top: 0.2rem }
  .instruction select { width: 100% }
  .instruction .input { width: 5.5rem }
  .outcome, .note { grid-column: 1 / -1 }
  .gauge { display: none }
}
