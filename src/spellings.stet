// Finds students, barcodes and editions that may each be one, spelled in several ways.
import allocator { Desk }
import unicode
import ./padding

// Returns each set of names that differ only in invisible marks or in how their accents are typed.
pub fn same_looking(names: [Text]) -> List<List<Text>> {
  if names.all(name => name.is_ascii()) { return [] }  // This saves time on most desks.
  sets_by(names, name => appearance(name))
}

// The marks go first, since one may come between a letter and its accent.
fn appearance(name: Str) -> Text {
  var visible = ""
  for character in name.chars {
    if not padding.is_invisible_mark(character) { visible.push_char(character) }
  }

  unicode.nfc(visible)
}

// Returns each set of editions that differ only in hyphens, spaces or the case of A to Z.
pub fn similar_editions(desk: Desk) -> List<List<Text>> {
  var editions = Set<Text>()
  for _, edition in desk.copies { editions.add(edition) }
  for _, accepted in desk.courses { editions.extend(accepted) }
  sets_by(editions.keys(), edition => simplified(edition))
}

fn simplified(edition: Str) -> Text { edition.replace("-", "").replace(" ", "").lower_ascii() }

// Returns each set of several names with one key, in the order that they're found.
fn sets_by(names: [Text], key: fn(Str) -> Text) -> List<List<Text>> {
  names.group_by(name => key(name)).values().filter(set => set.size > 1)
}
