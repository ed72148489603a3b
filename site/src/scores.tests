import test_tabs { BrowserTab, css }
import ./helpers/fake_speaker { FakeSpeaker }
import ./helpers/in_program { total_stars }
import ./helpers/on_stage { open_piece, open_with_scores, shove_on, status, win_two_bells }
import ./speaker { Speaker }

// A page hushes its speaker as it unloads, when it can no longer reach a fake. So this has the real
// one.
with test_tabs

fn stars_on_program(tab: BrowserTab, id: Str) -> Text {
  tab.name_of(css(`dialog a[href$="piece=` + id + `"] .stars`))
}

test "the program keeps the best of several wins, through a reload" {
  set_time_limit(120s)
  tab = open_piece("two-bells")
  win_two_bells(tab, 2)
  expect status(tab) == "That's it, in 5 shoves! It can be done in 1."
  expect tab.name_of(css(".award .stars")) == "1 of 3 stars"
  for detours in [1, 2] {
    tab.click("Start over")
    win_two_bells(tab, detours)
  }

  tab.reload()
  tab.click("Program")
  expect stars_on_program(tab, "two-bells") == "2 of 3 stars"
  expect stars_on_program(tab, "one-chord") == "0 of 3 stars"
  expect tab.texts(css(".total")) == ["2 of 48 stars"]
}

test "only a win is saved, and only for the piece that was won" {
  tab = open_piece("two-bells")
  shove_on(tab, 1, "oak right")
  expect tab.stored(:local, "scores") is none
  shove_on(tab, 1, "oak left")
  win_two_bells(tab, 2)
  expect tab.stored(:local, "scores") == `{"fewest":{"two-bells":7}}`
}

test "a win that can't be saved says so, and counts until a reload" {
  tab = open_piece("two-bells")
  tab.set_storage_full(true)
  win_two_bells(tab, 0)
  expect status(tab) == "Perfect! It can't be done in fewer shoves."
  expect tab.is_visible("Your changes couldn't be saved on this device.")
  expect total_stars(tab) == "3 of 48 stars"
  tab.reload()
  expect total_stars(tab) == "0 of 48 stars"
}

test "two tabs keep each other's wins" with Speaker = FakeSpeaker {} {
  (first, second) = (open_piece("two-bells"), open_piece("heartbeat"))
  win_two_bells(first, 0)
  shove_on(second, 1, "oak right")
  shove_on(second, 2, "oak right")
  expect total_stars(first) == "6 of 48 stars"
}

test "each piece's stars go by its own par, and the encore on offer is the first not yet won"
    with Speaker = FakeSpeaker {} {
  saved = `{"fewest":{"two-bells":4,"gallop":7,"encore-1":9,"encore-2":9,"encore-4":9}}`
  tab = open_with_scores(saved, at: "/?piece=boom-bap")
  tab.click("Program")
  expect tab.texts(css(".total")) == ["3 of 48 stars"]
  expect tab.texts(css(".encore b")) == ["Encore 3"]
}

test "a damaged count is no score, and costs no other piece its own" {
  set_time_limit(120s)
  damaged = each(`"gallop":"x"`, `"gallop":2.5`, `"gallop":null`, `"two-bells":-1`, `"two-bells":0`)

  tab = open_with_scores(`{"fewest":{"upstairs":3,` + damaged + "}}")
  tab.click("Program")
  expect stars_on_program(tab, "upstairs") == "2 of 3 stars"
  expect stars_on_program(tab, "two-bells") == "0 of 3 stars"
  tab.click("Close")
  expect total_stars(tab) == "2 of 48 stars"

  win_two_bells(tab, 0)
  expect total_stars(tab) == "5 of 48 stars"
  expect tab.stored(:local, "scores") == `{"fewest":{"upstairs":3,"two-bells":1}}`
  tab.reload()
  expect total_stars(tab) == "5 of 48 stars"
}

test "text that isn't scores at all is none, and is set aside at the next win"
    with Speaker = FakeSpeaker {} {
  saved = each("rubbish", "[3]", `{"fewest":[3]}`, `{"fewest":"x"}`, `{"fewest":{"upstairs":3`)
  tab = open_with_scores(saved)
  expect total_stars(tab) == "0 of 48 stars" and tab.stored(:local, "scores") == saved
  win_two_bells(tab, 0)
  expect tab.stored(:local, "scores") == `{"fewest":{"two-bells":1}}`
  expect tab.stored(:local, "scores.unread") == saved
}

// Things that could be saved for a piece, and the score that each of them is.
table Count | written: Str               | shoves: Int? {
  one       | "1"                        | 1
  four      | "4"                        | 4
  many      | "10000"                    | 10000
  pointed   | "3.0"                      | 3
  raised    | "2e1"                      | 20
  zero      | "0"                        | none
  negative  | "-1"                       | none
  lowest    | "-9223372036854775808"     | none
  fraction  | "2.5"                      | none
  nearly    | "0.9999999999999999999999" | none
  huge      | "1e400"                    | none
  quoted    | `"2"`                      | none
  long_text | `"9007199254740993"`       | none
  surrogate | `"\ud800"`                 | none
  null      | "null"                     | none
  truth     | "true"                     | none
  list      | "[1]"                      | none
  object    | `{"a":1,"a":2}`            | none
}

// With so few, a piece is often saved twice.
table Scored | id: Str     | par: Int {
  two_bells  | "two-bells" | 1
  upstairs   | "upstairs"  | 2
  backbeat   | "backbeat"  | 4
}

type Counts = List<(Scored, Count)> where it.size <= 8

test "whatever is saved beside it, a piece has its best undamaged count, also after a win" (
  counts: Counts,
) with Speaker = FakeSpeaker {} {
  set_time_limit(120s)
  members = counts.map(((piece, count)) => "{json.quote(piece.id)}:{count.written}")
  saved = `{"fewest":{` + members.join(",") + "}}"
  tab = open_with_scores(saved)
  var expected = Map<Text, Int>()
  tab.click("Program")
  for piece in Scored.all {
    best = counts.filter(it => it.0 == piece).filter_map(it => it.1.shoves).min()
    stars = best.map(shoves => stars_for(shoves, piece.par)) else 0
    expect stars_on_program(tab, piece.id) == "{stars} of 3 stars"
    if best is some(shoves) { expected[piece.id] = shoves }
  }

  tab.click("Close")
  win_two_bells(tab, 0)

  // A win that betters nothing saves nothing.
  if expected.get("two-bells") == 1 {
    expect tab.stored(:local, "scores") == saved
  } else {
    expected["two-bells"] = 1
    expect json.try_decode<Scores>(tab.stored(:local, "scores") else "")?.fewest == expected
  }
}

test "a count that's nested however deeply costs no other piece its score" {
  deep = "[".repeat(20_000) + "]".repeat(20_000)
  expect from_saved(`{"fewest":{"gallop":` + deep + `,"upstairs":3}}`)?.fewest.keys()
    == ["upstairs"]
}

test "scores read back as they were saved" (wins: List<(Text, u32)>) {
  var saved = Scores {}
  for (id, detours) in wins { saved.record(id, Int(detours) + 1) }
  text = json.encode(saved)
  expect from_saved(text) == saved and counts_in(text) == counts_if_intact(text)
}

test "saved text with no counts is no scores, but isn't unreadable" {
  expect from_saved(each("\{}", `{"fewest":null}`, `{"fewest":{},"later":1}`)) == Scores {}
}

test "a piece that's saved twice has its better count" {
  saved = each(`{"fewest":{"a":1,"a":1}}`, `{"fewest":{"a":1,"a":5}}`, `{"fewest":{"a":5,"a":1}}`)
  expect from_saved(saved)?.fewest.get("a") == 1
}
