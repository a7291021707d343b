// Words the warnings, which are about input that's accepted but may be a mistake.
import allocator { Desk }
import ./named_csv { Span }
import ./spellings

// A row of several lines may be a real note, or may hide other rows.
pub fn about_rows(file: Path, spans: [Span]) -> List<Text> {
  spans.map(span => {
    "{file}:{span.first_line}: a quote continues this row to line {span.last_line}"
  })
}

// Returns a warning for each set of students, barcodes or editions that look alike.
pub fn about_names(desk: Desk) -> List<Text> {
  about_same_looking("students", desk.requests.keys())
    + about_same_looking("barcodes", desk.copies.keys())
    + spellings.similar_editions(desk).map(set => look_alike("editions", set))
}

// These names differ in ways that can't be seen, so the warning spells them out.
fn about_same_looking(kind: Str, names: [Text]) -> List<Text> {
  spellings.same_looking(names)
    .map(set => look_alike(kind, set.map(name => with_code_points(name))))
}

fn look_alike(kind: Str, names: [Text]) -> Text {
  quoted = names.map(name => "\"{name}\"").join(", ")
  "these look alike, but count as different {kind}: {quoted}"
}

fn with_code_points(name: Str) -> Text {
  var shown = ""
  for character in name.chars {
    code = Int(character)
    if code < 0x80 {
      shown.push_char(character)
    } else {
      shown.add("<U+{code.hex(4).upper_ascii()}>")
    }
  }

  shown
}
