// How households' names are compared.

pub module

import unicode

// The names are the same but for invisible characters, however many and wherever they stand.
pub spec fn look_the_same(a: Str, b: Str) -> Bool {
  a.char_list().filter(c => not unicode.is_default_ignorable(c))
    == b.char_list().filter(c => not unicode.is_default_ignorable(c))
}
