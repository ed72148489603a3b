import ./helpers/samples { hush }

test "a title keeps up to thirty characters as they were typed, however many bytes they take" {
  character = each("W", " ", "ü", "u\u{308}", "🥁", "🇳🇴", "👩🏽‍❤️‍💋‍👨🏿")
  expect title_from(character.repeat(30)) == character.repeat(30)
  expect title_from(character.repeat(31)) == character.repeat(30)
  expect Title.of(character.repeat(31)) is none
}

test "a title is one line, of a size that fits in a link" {
  expect title_from("one\ntwo\u{2028}three") == "one two three"
  expect title_from("a" + "\u{301}".repeat(5000)).size == 1999
}

test "anything that's pasted makes a title, which then stays as it is" (typed: Text) {
  expect title_from(title_from(typed)) == title_from(typed)
}

// The title after typing between these two parts of it, with a bar for the caret.
fn typed_between(head: Str, typed: Str, tail: Str) -> Text {
  kept = edited(title_from(head + tail), head + typed, tail)
  "{kept.title[..kept.caret]}|{kept.title[kept.caret..]}"
}

test "a full title takes an accent, which is no new character, but not what follows it" {
  rest = "b".repeat(29)
  expect typed_between("u", "\u{308}x", rest) == "u\u{308}|{rest}"
}

test "the limit on bytes also cuts only what was typed" {
  pile = "a" + "\u{301}".repeat(997)
  expect typed_between("<", "xyüz", pile) == "<xyü|{pile}"
  expect typed_between("<", "xyzü", pile) == "<xyz|{pile}"
}

test "a deletion that would split a character of a full title is turned down" {
  rest = "b".repeat(29)
  full = title_from("👩\u{200d}🚀{rest}")
  expect edited(full, "👩", "🚀{rest}").title == full
}

// Many of these join onto their neighbors.
table Bit   | text: Str {
  letter    | "a"
  run       | "abcdefghi"
  accent    | "\u{301}"
  joiner    | "\u{200d}"
  woman     | "👩"
  half_flag | "🇳"
  consonant | "\u{1100}"
  vowel     | "\u{1161}"
}

test "typing anywhere in a title keeps all of it, and the start of what was typed" (
  there: List<Bit>,
  at: u8,
  bits: List<Bit>,
) {
  title = title_from(there.map(it => it.text).join("").repeat(3))
  head = title.first_bytes(Int(at) % (title.size + 1))
  (typed, tail) = (bits.map(it => it.text).join(""), title[head.size..])
  (before, after) = typed_between(head, typed, tail).cut('|')
  expect after == tail and before.starts_with(head) and (head + typed).starts_with(before)
  expect (before == head + typed) == is_title(head + typed + tail)
}

test "any edit at all leaves a title, with the caret in it" (
  there: Text,
  before: Text,
  after: Text,
) {
  kept = edited(title_from(there), before, after)
  expect kept.title.is_boundary(kept.caret)
}

test "only a blank title is shown as Untitled" {
  (title, shown) = each(("", "Untitled"), (" \u{a0}\u{3000}", "Untitled"), (" a  b ", " a  b "))
  expect Composition { title: title_from(title), design: hush() }.shown_title() == shown
}
