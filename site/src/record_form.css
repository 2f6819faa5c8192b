.record, .mark-done { grid-column: 2 / -1; margin-bottom: 0.25rem }
.mark-done { justify-self: start }
.record { display: flex; flex-wrap: wrap; align-items: end; gap: 0.375rem }
.reopen { margin-inline-start: auto }
label { width: 5.5rem; gap: 0.125rem; font-size: 0.8125rem }
label.date { width: 9.25rem }

@container (width < 33rem) {
  .record, .mark-done { grid-column: 1 / -1 }
}
