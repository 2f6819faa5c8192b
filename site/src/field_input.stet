// A text or date field of the plan or of a record, with its id and the link to its message.
import browser
import ./ids { FieldId }

pub view FieldInput(field: FieldId, text: Str, is_faulty: Bool, on.enter: Text, ...input) {
  is_date = field is :plan(:start_date) | :record(_, :date)

  <input
    id={field.html()}
    type={if is_date { "date" } else { "text" }}
    autocomplete="off"
    value={text}
    aria-invalid={is_faulty}
    aria-describedby={field.message()}
    on.input={on.enter(value)}
    ...
  />
  if is_date { <FollowDate field={field} date={text}/> }
}

// Stet holds back a date field's new value while the cursor is in it, which would hide an undo.
// Drawing the field afresh would move the cursor, so this writes to it.
view FollowDate(field: FieldId, date: Str) {
  task follow {
    restart on date

    input = document.get_element_by_id(field.html())?.as<HTMLInputElement>() else return
    if input.value != date { input.value = date }
  }
}
