// The one way in which households' names are compared.

pub module

import unicode

// Two names are one household's just if they have the same key. It ignores invisible characters,
// spaces at either end, what kind of whitespace is between words and how much, case, and how an
// accent was typed.
pub fn key(name: Str) -> Text {
  // Invisible characters go first, since one can split a run of spaces, or a letter and its accent.
  visible = Text.from_chars(name.char_list().filter(c => not unicode.is_default_ignorable(c)))
  unicode.name_key(unicode.words(visible).join(" "))
}

// Nothing would be left of the name to compare. `Str.is_blank` misses most invisible characters.
pub fn is_blank(name: Str) -> Bool {
  name.chars.all(c => c.is_space() or unicode.is_default_ignorable(c))
}

// The names are the same but for invisible characters, however many and wherever they stand.
pub spec fn look_the_same(a: Str, b: Str) -> Bool {
  a.char_list().filter(c => not unicode.is_default_ignorable(c))
    == b.char_list().filter(c => not unicode.is_default_ignorable(c))
}

pub proof fn same_look_same_key(a: Str, b: Str) {
  require look_the_same(a, b)
  claim key(a) == key(b)
}
