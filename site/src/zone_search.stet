// Finds a time zone from part of its name.
import text_search
import tzdata

const names = tzdata.names()
const max_offered = 30

fn as_in_names(search: Str) -> Text { search.trim().replace(" ", "_") }

fn city(name: Str) -> Str { name.cut_last('/').1 else name }

// Etc/GMT+1 is an hour behind GMT, so such a zone is only found by its whole name.
fn has_reversed_sign(name: Str) -> Bool {
  name.starts_with("Etc/GMT+") or name.starts_with("Etc/GMT-")
}

// The one zone whose whole name or city this is. Anything less would be a guess: the first name
// that contains "India" is in Indiana.
pub fn meant(search: Str) -> Text? {
  wanted = as_in_names(search)
  if names.first_where(name => name.equals_no_case_ascii(wanted)) is some(name) { return name }
  found =
    names.filter(name => city(name).equals_no_case_ascii(wanted) and not has_reversed_sign(name))
  if found.size == 1 { found[0] } else { none }
}

// The zone that's meant comes first.
pub fn offered(search: Str) -> List<Text> {
  (wanted, best) = (as_in_names(search), meant(search))
  var found = names.filter(name => text_search.contains(name, wanted))
  found.retain(name => name == best or not has_reversed_sign(name))
  found.sort_by(name => (name != best, not city(name).equals_no_case_ascii(wanted)))
  found.truncate(max_offered)
  found
}
