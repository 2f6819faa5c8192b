// Finds a time zone from part of its name.
import text_search
import tzdata

const names = tzdata.names()
const max_offered = 30

pub fn offered(search: Str) -> List<Text> {
  wanted = search.trim().replace(" ", "_")
  var found = names.filter(name => text_search.contains(name, wanted))
  found.truncate(max_offered)
  found
}
