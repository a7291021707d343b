// The characters that a person doesn't see in a cell.
import unicode

// Drops the spaces and invisible marks around a cell, which often come with pasted text.
pub fn unpadded(cell: Str) -> Str {
  unicode.trim_where(cell, character => character.is_space() or is_invisible_mark(character))
}

// A variation selector isn't a format character, so it stays with its letter.
pub fn is_invisible_mark(character: Char) -> Bool {
  unicode.is_default_ignorable(character) and unicode.category(character) is :format
}
