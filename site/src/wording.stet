// The sentences of the formal document.

// The procedure is the document's third section, and a step goes by its clause's number everywhere.
pub fn step_number(position: Int) -> Text { "3.{position + 1}" }
