// Keeps a date field showing the plan's date.
import browser

// Stet holds back a date field's new value while the cursor is in it, which would hide an undo.
// Drawing the field afresh would move the cursor, so this writes to it.
pub view FollowDate(id: Str, date: Str) {
  task follow {
    restart on date

    field = document.get_element_by_id(id)?.as<HTMLInputElement>() else return
    if field.value != date { field.value = date }
  }
}
