// Finds students, barcodes and editions that may each be one, spelled in several ways.
import allocator { Desk }
import unicode
import ./padding

// Returns a warning for each set of names that look alike.
pub fn warnings(desk: Desk) -> List<Text> {
  students = same_looking(desk.requests.keys()).map(names => warning("students", names))
  barcodes = same_looking(desk.copies.keys()).map(names => warning("barcodes", names))
  students + barcodes + similar_editions(desk).map(names => warning("editions", names))
}

fn warning(kind: Str, names: [Text]) -> Text {
  quoted = names.map(name => "\"{name}\"").join(", ")
  "these look alike, but count as different {kind}: {quoted}"
}

// Returns each set of names that differ only in invisible marks or in how their accents are typed,
// spelled so that the difference shows.
fn same_looking(names: [Text]) -> List<List<Text>> {
  if names.all(name => name.is_ascii()) { return [] }  // This saves time on most desks.
  sets_by(names, name => appearance(name)).map(set => set.map(name => with_code_points(name)))
}

// The marks go first, since one may come between a letter and its accent.
fn appearance(name: Str) -> Text {
  var visible = ""
  for character in name.chars {
    if not padding.is_invisible_mark(character) { visible.push_char(character) }
  }

  unicode.nfc(visible)
}

fn with_code_points(name: Str) -> Text {
  var shown = ""
  for character in name.chars {
    code = Int(character)
    if code < 0x80 {
      shown.push_char(character)
    } else {
      shown.add("<U+{code.hex(4).upper_ascii()}>")
    }
  }

  shown
}

fn similar_editions(desk: Desk) -> List<List<Text>> {
  var editions = Set<Text>()
  for _, edition in desk.copies { editions.add(edition) }
  for _, accepted in desk.courses { editions.extend(accepted) }
  sets_by(editions.keys(), edition => simplified(edition))
}

fn simplified(edition: Str) -> Text { edition.replace("-", "").replace(" ", "").lower_ascii() }

// Returns each set of several names with one key, in the order that they're found.
fn sets_by(names: [Text], key: fn(Str) -> Text) -> List<List<Text>> {
  names.group_by(name => key(name)).values().filter(set => set.size > 1)
}
