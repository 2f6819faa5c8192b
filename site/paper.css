/* The formal document. Several files draw its parts, so these rules aren't tied to any one. */
.paper {
  container-type: inline-size;
  background: white;
  color: #1b2327;
  font: 0.9688rem / 1.5 Charter, "Bitstream Charter", Cambria, Georgia, "Liberation Serif", serif;
  overflow-wrap: anywhere;
  print-color-adjust: exact;
}

.paper :is(p, dl, dd, figure) { margin: 0 }
.paper > header { padding-bottom: 1rem; border-bottom: 2px solid }
.paper h1 { margin: 0.25rem 0 0.875rem; font: inherit; font-size: 2rem; font-weight: 700; line-height: 1.15 }
.paper h2.clause { margin-top: 1.75rem; font: 700 1rem var(--font-sans); break-after: avoid }

.paper :is(dt, .kicker, .signatures) {
  color: var(--muted-foreground);
  font: 600 0.6563rem / 1.6 var(--font-sans);
  letter-spacing: 0.06em;
  text-transform: uppercase;
}

.paper .kicker { color: var(--primary-text); font-size: 0.75rem }
.paper small { display: block; color: var(--muted-foreground); font-size: 0.75rem }
.paper .problem { margin-top: 0.25rem; font-family: var(--font-sans) }
.paper .gap { color: var(--muted-foreground); font-style: italic }
.paper section > .gap { margin: 0.5rem 0 0 2.5rem }

.clause { display: grid; grid-template-columns: 2.5rem minmax(0, 1fr); margin-top: 0.5rem; break-inside: avoid }
.facts { display: flex; flex-wrap: wrap; gap: 0.5rem 2.25rem }
.facts > div, .figures > div { display: block }

.procedure-step { margin: 0.125rem -0.5rem 0; padding: 0.5rem; border-radius: 4px; scroll-margin: 2rem }
.procedure-step .clause-number { color: var(--kind); font-weight: 700 }
.procedure-step p { white-space: pre-line }
.done-mark { margin-right: 0.125rem; padding: 0 0.3rem; border: 1px solid; border-radius: 3px; font: 700 0.75rem var(--font-sans) }
.procedure-step.flagged { background: var(--destructive-soft) }

.paper .figures {
  display: grid;
  grid-template-columns: 1fr 1fr 0.85fr 1.15fr;
  gap: 0.375rem 0.75rem;
  margin-top: 0.375rem;
  padding-top: 0.375rem;
  border-top: 1px solid var(--border);
  font: 0.875rem / 1.35 var(--font-sans);
}

@container (width < 30rem) {
  .paper .figures { grid-template-columns: 1fr 1fr }
}

#approval { break-inside: avoid }
.signatures { display: grid; grid-template-columns: 3fr 3fr 2fr; gap: 1rem; margin-top: 2.5rem }
.signatures span { border-top: 1px solid }

#notice { margin-top: 2rem; border-top: 2px solid }
#notice .facts { margin: 0.75rem 0 1rem 2.5rem }
#notice .periods { margin: 0.75rem 0 1rem 2.5rem; font: 0.875rem / 1.35 var(--font-sans) }

@container (width < 38rem) {
  #notice .periods { margin-left: 0; font-size: 0.8125rem }
}

#notice .periods :is(th, td) { background: white }
#notice .periods b { color: var(--kind) }

.stamp {
  float: right;
  padding: 0.25rem 0.75rem;
  border: 3px double;
  color: var(--destructive);
  font: 700 1rem var(--font-sans);
  letter-spacing: 0.08em;
  text-transform: uppercase;
  rotate: -4deg;
}

@media screen {
  .paper {
    max-width: 50rem;
    margin-inline: auto;
    padding: clamp(1.25rem, 6%, 3.25rem) clamp(1rem, 7%, 3.75rem);
    box-shadow: 0 1px 3px #0002, 0 8px 28px #0001;
  }

  .procedure-step.attended:not(.flagged) { background: color-mix(in srgb, var(--kind) 9%, white) }
  .paper, .paper > section { scroll-margin-top: 1.75rem }
  .paper.unfit { outline: 2px solid var(--destructive) }
}

@page {
  margin: 18mm;
  @bottom-center { content: "Page " counter(page) " of " counter(pages); font: 8pt sans-serif }
}

/* Sheets get separated, so each one of an unfit plan says so. */
@page unfit {
  @top-center { content: "UNFIT TO ISSUE"; color: #c51d24; font: 700 11pt sans-serif }
}

/* Only the document is printed, and the boxes that it scrolls in let it run over the sheets. */
@media print {
  body :not(.paper, .paper *, :has(.paper)) { display: none !important }

  body :has(.paper) {
    display: block !important;
    min-width: 0 !important;
    height: auto !important;
    overflow: visible !important;
  }

  .paper.unfit { page: unfit }
  #notice { margin-top: 0; border-top: 0; break-before: page }
}
