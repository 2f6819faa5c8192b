.fields { display: flex; flex-wrap: wrap; gap: 0.625rem }
label { flex: 1 1 6.25rem; min-width: 0; gap: 0.25rem; font-size: 0.8125rem }
label.long { flex: 2 1 9.5rem }
label.whole-line { flex-basis: 100%; grid-column: 1 / -1 }

@container (width < 33rem) {
  .fields { display: grid; grid-template-columns: 1fr 1fr }
}

.slips { display: flex; flex-wrap: wrap; align-items: center; gap: 0.25rem }
.slips span { margin-inline-end: 0.25rem; font-size: 0.8125rem }
#slip-hint { width: 100%; margin: 0; font-size: 0.8125rem; text-align: end }
