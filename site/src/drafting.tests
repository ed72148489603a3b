import random
import test_tabs { BrowserTab, becomes_true, css, wait }
import ./goal { part }
import ./helpers/fake_speaker { FakeSpeaker }
import ./helpers/in_composer { compose, compose_hush, draft_beats, play_draft, verdict_of }
import ./helpers/on_stage { open_piece, win_two_bells }
import ./names { letter_of }
import ./speaker { Speaker }
import ./stack { Board }
import ./voice { Voice }

with test_tabs, Speaker = FakeSpeaker {}

fn report(tab: BrowserTab) -> Text { tab.texts(css(".finder [role=status]"))[0] }

fn find_par(tab: BrowserTab, par: Int) -> Text {
  tab.type("Par to find", "{par}")
  tab.click("Find a start")
  expect becomes_true(30s, () => report(tab) != "Looking for a start…")
  report(tab)
}

test "a start is found for the chosen par, and another at each press, or else the highest is given" {
  set_time_limit(120s)
  tab = compose_hush()
  for _ in 0..4 {
    before = draft_beats(tab)
    expect find_par(tab, 8) == "Found a start with par 8."
    expect draft_beats(tab) != before and verdict_of(tab) == "The par is 8."
  }

  expect tab.is_checked("Drum on beat 4") and tab.value("Title") == "Backbeat"
  last = draft_beats(tab)
  expect find_par(tab, 9) == "No start has par 9. The highest is 8." and draft_beats(tab) == last
  tab.click("Remove Cherry")
  expect report(tab).starts_with("Most starts")
  expect find_par(tab, 12) == "Found a start with par 12." and verdict_of(tab) == "The par is 12."
}

test "no start is found while a voice can't play its part" {
  tab = compose_hush()
  tab.click("Drum on beat 6")
  expect find_par(tab, 3) == "Drum has 3 notes but 2 metronomes."
  expect draft_beats(tab) == [2, 6, 7, 2]
}

test "any edit cancels a search, as do another par and another draft" {
  tab = compose_hush()
  tab.click("Find a start")
  expect report(tab) == "Looking for a start…"
  var expected: List<Int> = [2, 6, 7, 2]
  match each(0..7) {
    0 => tab.type("Title", "x")
    1 => tab.type("Par to find", "5")
    2 => tab.type("Voice of A", "Clap")
    3 => tab.click("Remove Cherry")
    4 => tab.click("Unison")
    5 => {
      // This ends with the very draft that the search was for.
      for _ in 0..2 { tab.click("Drum on beat 6") }
    }
    else => {
      compose(tab)
      expected = [2, 6, 7, 1]
    }
  }

  wait(1s)
  expect draft_beats(tab) == expected and report(tab).starts_with("Most starts")
}

// Reads the draft from its controls, which is all that the verdict may go by.
fn design_shown(tab: BrowserTab) -> Design {
  start = List.filled_by(tab.count(css(".player")), column => Note {
    voice: Voice.from_name(tab.value("Voice of {letter_of(column)}")) else panic("it's a voice"),
    beat: draft_beats(tab)[column] - 1,
  })

  boards = tab.texts(css(".laid span")).map(words => {
    span = words.cut_text(" under ").1 else panic("it names its metronomes")
    Board { first: span[0] - 'A', last: span[span.size - 1] - 'A' }
  })

  var notes = List<Note>()
  for voice in [Voice.drum, Voice.clap] {
    for beat in tab.texts(css(`[aria-label=` + voice.label + `] :checked + span`)) {
      notes += part(voice, [beat.to_int() else panic("it's a beat")])
    }
  }

  Design.of(start, boards, :rhythm(notes)) else panic("the draft breaks the limits")
}

test "however edits and thinking interleave, a verdict is about the draft on show" {
  set_time_limit(120s)
  var rng = random.new(each(0..20))
  tab = compose_hush()
  for label in ["Remove D", "Clap on beat 7"] { tab.click(label) }
  for _ in 0..25 {
    beat = rng.below(8) + 1
    match rng.below(8) {
      0 | 1 => tab.click("Start {letter_of(rng.below(3))} on beat {beat}")
      2 => tab.click("Drum on beat {[1, 4, 6][rng.below(3)]}")
      3 => tab.click(
        if tab.count(css(".laid li")) == 1 { "Add a board under B and C" } else { "Remove Cherry" }
      )
      4 => tab.click("Find a start")
      else => wait(Duration.from_ms(4 * beat))
    }

    expect ["Thinking…", verdict_on(design_shown(tab)).words()].has(tab.texts(css(".verdict"))[0])
  }

  wait(100ms)
  found = verdict_on(design_shown(tab))
  expect verdict_of(tab) == found.words() and tab.is_enabled("Play") == (found is :playable(_))
  if report(tab).starts_with("Found") { expect found.words() == "The par is 4." }
}

test "nothing that another tab does changes this tab's draft" {
  set_time_limit(120s)
  tab = compose_hush()
  (screen, design) = (tab.screen(), design_shown(tab))
  tab.hide()
  other = open_piece("two-bells")
  win_two_bells(other, 0)
  other.click("Slower")
  compose(other)
  other.type("Title", "Other")
  play_draft(other)
  other.click("Program")
  other.click("Remove Other")
  tab.show()
  wait(1s)
  expect tab.screen() == screen and design_shown(tab) == design and tab.value("Title") == "Backbeat"
}
