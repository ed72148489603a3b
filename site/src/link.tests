import ./composition { title_from }
import ./helpers/samples { design_of, hush, hush_code, hush_title, largest }

// If this fails, people's links and scores have changed. Mend the code, and not the test.
test "links and ids keep their form" {
  expect code_of(Composition { title: hush_title, design: hush() }) == hush_code
  expect code_of(Composition { title: "", design: design_of("upstairs") }) == "0302003744500212z"
  expect id_of(largest()) == "composed-06040723103045506205152535122033445567"
  expect id_of(hush()) == "composed-04020501150611032300031216"
}

test "a link reads back whole, and not at all once it's cut short" (typed: Text) {
  design = each(hush(), largest(), design_of("two-bells"))
  composed = Composition { title: title_from(typed), design }
  code = code_of(composed)
  expect read(code) == composed
  for size in 0..code.size { expect read(code[..size]) is none }
}

test "a link that breaks the limits is refused" {
  expect read("020100010301z") is not none and read("020100010301{"57".repeat(30)}z") is not none
  for code in [
    "0101000100z",                     // One metronome
    "0701000001020304050606z",         // Seven
    "0200000103z",                     // No board
    "0605000001020304050515253545z",   // Five boards
    "03010001030501z",                 // No Oak under C
    "0302000103050211z",               // A board under B alone
    "0302000103050202z",               // Two under the same ones
    "0302000103050213z",               // One that sticks out
    "0302000103050221z",               // One that ends before it starts
    "04030001030507031223z",           // Two that overlap
    "04030001030507032301z",           // Woods out of order
    "020100710301z",                   // An eighth voice
    "020100080301z",                   // A ninth beat
    "0201030103010000z",               // The same note twice
    "020100010301{"57".repeat(31)}z",  // Too long a title
    "020100010301570a57z",             // Two lines
    "020100010301ffz",                 // Not text
    "020100010301zz",
  ] {
    expect read(code) is none
  }
}

test "a link with any byte changed is refused or is another piece" (place: u8, byte: u8) {
  var bytes = bytes_of(hush()) + "Hush".bytes
  bytes[place % bytes.size] = byte
  code = codec.hex(bytes) + "z"
  if read(code) is some(found) { expect code_of(found) == code }
}
