fieldset { display: flex; flex: 1 1 100%; flex-wrap: wrap; grid-column: 1 / -1; gap: 0.25rem 1rem }
legend, label { font-size: 0.8125rem }
label { flex: none; gap: 0.375rem }
