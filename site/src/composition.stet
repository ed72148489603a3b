// A design with its title, which is all that a link holds.
import unicode
import ./design { Design }

const most_characters = 30

// One character can carry any number of accents, and a host refuses an address that's too long.
// This is about twice what thirty of the longest emoji take.
const most_bytes = 2000

const line_breaks: List<Text> = ["\n", "\r", "\u{b}", "\u{c}", "\u{85}", "\u{2028}", "\u{2029}"]

pub type Title = Text where is_title(it)

fn is_title(text: Str) -> Bool {
  text.size <= most_bytes
    and unicode.grapheme_count(text) <= most_characters
    and not line_breaks.any(mark => text.contains(mark))
}

// As much of what was typed or pasted as a title can hold.
pub fn title_from(typed: Str) -> Title {
  var line: Text = typed
  for mark in line_breaks { line = line.replace(mark, " ") }
  Title.of(unicode.first_graphemes(line, most_characters).first_bytes(most_bytes))
    else panic("it has been cut to fit")
}

pub data Composition { title: Title, design: Design }

pub fn Composition.shown_title(self) -> Text {
  if unicode.trim(@title).is_empty() { "Untitled" } else { @title }
}
