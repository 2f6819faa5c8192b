.steps { display: grid; grid-template-columns: minmax(0, 1fr); gap: 0.5rem; min-height: 0; outline: none }
.done-steps { margin: 0; padding: 0; list-style: none }
.empty { padding: 1.5rem; border: 1px dashed var(--input); border-radius: var(--radius) }
.adders { display: grid; grid-template-columns: repeat(4, 1fr); gap: 0.5rem }

@container (width < 33rem) {
  .adders { grid-template-columns: 1fr 1fr }
}
