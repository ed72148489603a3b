// What the page calls things. Beats have numbers, metronomes have letters and boards have woods, so
// that none can be mistaken for another.

pub table Wood | label: Str | color: Literal {
  oak          | "Oak"      | "#c89a5b"
  cherry       | "Cherry"   | "#cf8362"
  maple        | "Maple"    | "#e6cb9a"
  ash          | "Ash"      | "#b5ab94"
}

pub fn wood_of(board: Int) -> Wood { Wood.all[board] }

pub fn letter_of(column: Int) -> Text { "{Char(u8('A' + column))}" }

// Joins words as a sentence would, as in "1, 4 and 7".
pub fn listed(words: [Text]) -> Text {
  if words.size < 2 { return words.join("") }
  "{words[..words.size - 1].join(", ")} and {words[words.size - 1]}"
}

expect listed(["1"]) == "1" and listed(["1", "4", "7"]) == "1, 4 and 7"
