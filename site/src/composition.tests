import ./helpers { hush }

test "a title keeps up to thirty characters as they were typed, however many bytes they take" {
  character = each("W", " ", "ü", "u\u{308}", "🥁", "🇳🇴", "👩🏽‍❤️‍💋‍👨🏿")
  expect title_from(character.repeat(30)) == character.repeat(30)
  expect title_from(character.repeat(31)) == character.repeat(30)
  expect Title.of(character.repeat(31)) is none
}

test "a title is one line, of a size that fits in a link" {
  expect title_from("one\ntwo\u{2028}three") == "one two three"
  expect title_from("a" + "\u{301}".repeat(5000)).size == 1999
}

test "anything that's pasted makes a title, which then stays as it is" (typed: Text) {
  expect title_from(title_from(typed)) == title_from(typed)
}

test "only a blank title is shown as Untitled" {
  (title, shown) = each(("", "Untitled"), (" \u{a0}\u{3000}", "Untitled"), (" a  b ", " a  b "))
  expect Composition { title: title_from(title), design: hush() }.shown_title() == shown
}
