// A design with its title, which is all that a link holds.
import unicode
import ./design { Design }

const most_characters = 30

// One character can carry any number of accents, and a host refuses an address that's too long.
// This is about twice what thirty of the longest emoji take.
const most_bytes = 2000

const line_breaks: List<Text> = ["\n", "\r", "\u{b}", "\u{c}", "\u{85}", "\u{2028}", "\u{2029}"]

pub type Title = Text where is_title(it)

fn is_title(text: Str) -> Bool {
  text.size <= most_bytes
    and unicode.grapheme_count(text) <= most_characters
    and not line_breaks.any(mark => text.contains(mark))
}

// As much of a text as a title can hold.
pub fn title_from(text: Str) -> Title { edited("", text, "").title }

// `caret` is counted in bytes.
pub data Edited { title: Title, caret: Size }

// What becomes of a title when an edit leaves these texts on either side of the caret. Whatever is
// new ends at the caret, and what doesn't fit is cut from there.
pub fn edited(title: Title, before_caret: Str, after_caret: Str) -> Edited {
  (before, after) = (on_one_line(before_caret), on_one_line(after_caret))
  text = before + after
  if Title.of(text) is some(whole) { return Edited { title: whole, caret: before.size } }

  tail = title.common_suffix(after)
  front = text[..text.size - tail.size]
  head = front.common_prefix(title[..title.size - tail.size])

  // Deleting part of a character can split it in two, and a full title has no room for that.
  inserted(head, front[head.size..], tail) else Edited { title, caret: head.size }
}

fn on_one_line(text: Str) -> Text {
  var line: Text = text
  for mark in line_breaks { line = line.replace(mark, " ") }
  line
}

// Puts as much of `typed` as fits between the parts of a title that were there.
fn inserted(head: Str, typed: Str, tail: Str) -> Edited? {
  claim if is_title(head + tail) { result is not none }

  // All that was there stays, and the caret comes after what's kept of the rest.
  claim if result is some(it) {
    head.size <= it.caret <= head.size + typed.size
      and it.title.bytes == (head + typed).bytes[..it.caret] + tail.bytes
  }

  front = head + typed
  var end = unicode.first_graphemes(front, most_characters).first_bytes(most_bytes - tail.size).size
  while end > head.size {
    if Title.of(front[..end] + tail) is some(title) { return Edited { title, caret: end } }
    end = unicode.grapheme_start(front, end - 1)
  }

  Edited { title: try Title.of(head + tail), caret: head.size }
}

pub data Composition { title: Title, design: Design }

pub fn Composition.shown_title(self) -> Text {
  if unicode.trim(@title).is_empty() { "Untitled" } else { @title }
}
