.time-warning { margin: 0 }
b { display: block; padding: 0.125rem 0.5rem; border: 1px solid; border-radius: var(--radius); background: var(--warning-soft); color: var(--warning) }

@media (width < 48rem) {
  .time-warning.in-bar:has(b) { order: 1; width: 100% }
}

.time-warning:not(.in-bar) b { margin: 0.375rem 1rem }
