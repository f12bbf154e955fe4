// Types names in many ways, and checks which are one household's, in the list and in a search.
import json { Json }
import random { Rng }
import ./billing { divide }
import ./building { Household, Refusal }
import ./model { is_invisible, is_whitespace }
import ./samples { tower, unread }

fn check_same(a: Str, b: Str) {
  expect divide(tower(9, [unread(a), unread(b)])) fails Refusal.repeated_name(b)

  statement = divide(tower(9, [unread("other"), unread(a)]))
  expect statement.share_of(b)?.name == a
}

fn check_different(a: Str, b: Str) {
  statement = divide(tower(9, [unread(a), unread(b)]))
  expect statement.share_of(a)?.name == a
  expect statement.share_of(b)?.name == b
  expect divide(tower(9, [unread(a)])).share_of(b) is none
}

// Each row has the ways to type one letter. Those of different rows are never the same.
const letters: List<List<Text>> = [
  ["e", "E"],
  ["\u{435}", "\u{415}"],  // Cyrillic, which looks just like the row above.
  ["é", "É", "e\u{301}", "E\u{301}"],
  ["\u{1ec7}", "\u{1ec6}", "e\u{323}\u{302}", "e\u{302}\u{323}", "\u{ea}\u{323}"],
  ["ß", "ss", "SS"],
  ["1"],
  ["\u{ff11}"],  // A full-width 1.
]

fn chars_where(is_kept: fn(Char) -> Bool) -> List<Char> {
  var chars = List<Char>()
  for code in 0..0x10000 {
    if Char.of(u32(code)) is some(c) and is_kept(c) { chars.push(c) }
  }

  chars
}

const invisibles: List<Char> = chars_where(is_invisible) + ['\u{1d173}', '\u{e0041}', '\u{e0100}']
const spaces: List<Char> = chars_where(is_whitespace)

// A name's words, each as the rows of its letters.
type Words = List<List<Int>>

fn draw_words(edit rng: Rng) -> Words {
  List.filled_by(
    1 + rng.below(3),
    _ => List.filled_by(1 + rng.below(2), _ => rng.below(letters.size)),
  )
}

fn run_of(chars: [Char], least: Int, edit rng: Rng) -> Text {
  Text.from_chars(List.filled_by(least + rng.below(3), _ => chars[rng.below(chars.size)]))
}

// Invisible characters go anywhere, even inside a run of spaces or before an accent.
fn type_out(words: Words, edit rng: Rng) -> Text {
  var visible = ""
  for at, word in words {
    visible += run_of(spaces, min(at, 1), edit rng)
    for row in word { visible += letters[row][rng.below(letters[row].size)] }
  }

  visible += run_of(spaces, 0, edit rng)
  var typed = run_of(invisibles, 0, edit rng)
  for c in visible.chars { typed += "{c}{run_of(invisibles, 0, edit rng)}" }
  typed
}

test "a name is one household's, however it's typed" (seed: u64) {
  var rng = random.new(seed)
  words = draw_words(edit rng)
  check_same(type_out(words, edit rng), type_out(words, edit rng))
}

test "one other letter, or one space fewer, makes another household" (seed: u64) {
  var rng = random.new(seed)
  words = draw_words(edit rng)
  var changed = copy words
  edit word = changed[rng.below(words.size)]
  at = rng.below(word.size)
  word[at] = (word[at] + 1 + rng.below(letters.size - 1)) % letters.size
  check_different(type_out(words, edit rng), type_out(changed, edit rng))

  if words.size > 1 {
    joined: Words = [words[0] + words[1]] + words[2..]
    check_different(type_out(words, edit rng), type_out(joined, edit rng))
  }
}

test "just the invisible characters are left out, and just whitespace counts as a space" {
  set_time_limit(120s)

  statement = divide(tower(9, [unread("12"), unread("1 2")]))
  for code in 0..=0x10ffff {
    c = Char.of(u32(code)) else continue
    expected = if is_invisible(c) { "12" } else if is_whitespace(c) { "1 2" } else { "nobody" }
    expect (code, statement.share_of("1{c}2")?.name else "nobody") == (code, expected)
  }
}

// A Household can only be read from JSON as a part of something else.
data Entry { household: Household }

Entry is Json

fn is_accepted(name: Text) -> Bool {
  household = "\{\"name\": {json.encode(name)}, \"floor\": 1, \"residents\": 1}"
  _ = json.decode_strict<Entry>("\{\"household\": {household}}") catch e {
    expect "{e}".ends_with("a household needs a name")
    return false
  }

  true
}

test "a name of only whitespace and invisible characters is refused, and one letter is enough" (
  seed: u64,
) {
  var rng = random.new(seed)
  nothing = type_out([], edit rng)
  expect not is_accepted(nothing)
  expect is_accepted(nothing + type_out([[rng.below(letters.size)]], edit rng))
}

test "any one character is a name, unless it's invisible or whitespace" {
  set_time_limit(120s)

  for code in 0..=0x10ffff {
    c = Char.of(u32(code)) else continue
    expect (code, is_accepted("{c}")) == (code, not is_invisible(c) and not is_whitespace(c))
  }
}
