// Where the engineer is looking. None of this is part of the plan.
import browser
import ./advice
import ./ids { FieldId }
import ./workspace

pub table Side | label: Str {
  editor       | "Edit"
  preview      | "Preview"
}

// The side that's shown when the window only has room for one.
pub var side = Side.editor

// The id of the step that has the focus, which the document highlights.
pub var step: Int? = none

pub fn show(chosen: Side) { @side = chosen }

pub fn set_step(id: Int?) { @step = id }

// A new size could leave the field that has the cursor on the hidden tab, or scrolled out of view.
pub action keep_cursor_in_sight() {
  restart if running

  field = document.active_element else return
  if not field.matches(".editor :is(input, select, textarea)") { return }
  @side = :editor
  await next_draw()
  field.scroll_into_view(block: :nearest)
}

// A plan that's unfit with no field to mend has no steps.
pub fn go_to_first_problem() {
  @side = :editor
  Window.focus(first_field_to_mend()?.html() else ids.add_button(:charge_to))
}

fn first_field_to_mend() -> FieldId? {
  if workspace.current.faulty_fields.first() is some(field) { return :plan(field) }
  for position, verdict in workspace.current.verdicts {
    :flagged(problem) = verdict else continue
    return advice.fields_to_mend(problem, workspace.typed.steps[position])[0]
  }

  none
}
