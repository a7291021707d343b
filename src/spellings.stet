// Finds editions that may be one book spelled in several ways.
import allocator { Desk }

// Returns each set of different edition names that look alike, in the order that they're found.
pub fn look_alikes(desk: Desk) -> List<List<Text>> {
  var editions = Set<Text>()
  for _, edition in desk.copies { editions.add(edition) }
  for _, accepted in desk.courses { editions.extend(accepted) }
  editions.keys().group_by(edition => simplified(edition)).values().filter(names => names.size > 1)
}

fn simplified(edition: Str) -> Text { edition.replace("-", "").replace(" ", "").lower_ascii() }
