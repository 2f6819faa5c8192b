@import "stet/look";

@palette { color: #0f6b66; gray: cool }

:root { --spacing: 3.5px }

.editor { display: grid; grid-template-columns: minmax(0, 1fr); gap: 1.5rem; padding: 1rem 1.25rem 3rem }
.group { display: grid; grid-template-columns: minmax(0, 1fr); gap: 0.5rem }
.group > header { display: flex; flex-wrap: wrap; align-items: center; justify-content: space-between; gap: 0.5rem }
.group h2 { margin: 0; font-size: 1rem }
.problem { margin: 0; color: var(--destructive); font-size: 0.8125rem; font-weight: 500 }
