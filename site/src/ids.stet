// The ids of the editor's controls and messages. What draws one and what refers to it both get its
// id from here. Each `step` is a step's id, and not its position.
import ./draft { Field, Kind, RecordField, StepField }

// A step has one field for its amount, which holds a level, minutes or a time as its kind asks.
pub type FieldId =
  | plan(Field)
  | amount(step: Int)
  | power(step: Int)
  | record(step: Int, field: RecordField)

// One of the fields that make up a step's instruction.
pub fn FieldId.of_instruction(step: Int, field: StepField) -> FieldId {
  if field == :power { :power(step) } else { :amount(step) }
}

pub fn FieldId.html(self) -> HtmlName {
  match self {
    :plan(field) => "field-{field.name}"
    :amount(step) => "step-{step}-amount"
    :power(step) => "step-{step}-power"
    :record(step, field) => "record-{step}-{field.name}"
  }
}

// The message that says what's wrong with this field. A step's fields all share one.
pub fn FieldId.message(self) -> HtmlName {
  match self {
    :plan(field) => plan_message(field)
    :amount(step) | :power(step) | :record(step, _) => step_message(step)
  }
}

pub fn plan_message(field: Field) -> HtmlName { "problem-{field.name}" }
pub fn step_message(step: Int) -> HtmlName { "step-{step}-problem" }
pub fn step_menu(step: Int) -> HtmlName { "step-{step}-menu" }
pub fn add_button(kind: Kind) -> HtmlName { "add-{kind.name}" }
