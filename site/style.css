@import "stet/look";
@import "./paper.css";

@palette { color: #0f6b66; gray: cool }

:root {
  --spacing: 3.5px;
  --charging: light-dark(#0d7a70, #4fd1c0);
  --discharging: light-dark(#b45f06, #f2ac57);
  --resting: light-dark(#64748b, #9aa8bb);
}

@media screen {
  .app { display: grid; grid-template: auto minmax(0, 1fr) / minmax(0, 1fr); height: 100dvh }
  .app > main { display: flex; flex-direction: column }
  .app > main > [role=tablist] { flex: none; padding-inline: 1rem }
  .sides { flex: 1; min-height: 0; margin: 0; padding: 0 }

  /* One pane fills a narrow window. The panes' own sizes are inline styles. */
  .one-side .panes > .pane { flex: 1 !important; min-width: 0 }
  .one-side .panes-divider, .one-side.showing-editor .pane:last-child, .one-side.showing-preview .pane:first-child { display: none }
}

.top-bar { display: flex; align-items: center; gap: 0.5rem; min-height: 3rem; padding: 0.25rem 1rem; border-bottom: 1px solid var(--border); background: var(--card) }
.app-name { display: flex; flex: 1; align-items: center; gap: 0.5rem; font-weight: 700; line-height: 1.15 }
.app-name svg { width: 1.5rem; height: 1.5rem; color: var(--primary-text) }

@media (width < 48rem) {
  .top-bar { gap: 0.125rem; padding-inline: 0.75rem 0.5rem }
  .top-bar button { min-width: 2.125rem; padding-inline: 0.375rem }
  .top-bar button.icon { width: 2.125rem }
  .app-name { font-size: 0.8125rem }
  .app-name svg { display: none }
}

.editor {
  container-type: inline-size;
  position: relative;
  display: grid;
  grid-template-columns: minmax(0, 1fr);
  align-content: start;
  gap: 1.375rem;
  height: 100%;
  padding: 1rem 1rem 3rem;
  overflow: auto;
}

.group { display: grid; grid-template-columns: minmax(0, 1fr); gap: 0.5rem }
.group > header { display: flex; flex-wrap: wrap; align-items: center; justify-content: space-between; gap: 0.5rem }
.group h2 { margin: 0; font-size: 1rem }
.input:has([aria-invalid=true]) { border-color: var(--destructive); outline-color: var(--destructive) }
.problem { margin: 0; color: var(--destructive); font-size: 0.8125rem; font-weight: 500 }

/* A kind of step has the same color in the editor, the chart and the document. */
.kind-charge_to, .kind-charge_for, .kind-charge { --kind: var(--charging) }
.kind-discharge_to, .kind-discharge_for, .kind-discharge { --kind: var(--discharging) }
.kind-rest, .kind-wait_until { --kind: var(--resting) }
.flagged { --kind: var(--destructive) }

/* The sortable list draws these rows, each with its handle and then a step. */
.steps > li { padding: 0.5rem 0.625rem 0.375rem 0.125rem; border: 1px solid var(--border); border-radius: var(--radius); background: var(--card) }
.done-steps > li { padding-inline-start: 2.375rem; background: var(--muted) }
.steps > li:focus-within { border-color: var(--input) }
.steps > li:has(.flagged) { border-color: var(--destructive); background: var(--destructive-soft) }
