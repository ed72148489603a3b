// The draft that's being composed, and what the page has worked out about it.
import worker
import ./composition { Composition, Title, title_from }
import ./design { Design }
import ./goal { Note }
import ./program { Piece }
import ./repertoire { Work }
import ./verdict { Verdict, verdict_on }

pub var draft: Composition? = none

// The part of the draft that's being heard.
pub type Audition = start | request

pub var audition: Audition? = none

// A rhythm's notes are kept here while the request is unison.
var set_aside = List<Note>()

// A verdict keeps the design that it's about, so it can't be shown for a different one.
var judged: (Design, Verdict)? = none

live present = @draft?.design

// This is none while the page is thinking.
pub live ruling = if @judged is some((design, found)) and design == @present {
  found
} else {
  none
}

pub live work = if @draft is some(draft) and @ruling is some(:playable(solved)) {
  Work { title: draft.title, solved }
} else {
  none
}

pub live notes_heard: List<Note>? = if @present is some(design) and @audition is some(part) {
  notes_of(design, part)
} else {
  none
}

// Unison may be on any beat, so it's heard on the first.
fn notes_of(design: Design, part: Audition) -> List<Note> {
  if part == :start { return design.start }
  :rhythm(notes) = design.goal else return design.start.map(it => Note { ..it, beat: 0 })
  notes
}

pub fn open(piece: Piece) {
  design = Design.copied_from(piece.puzzle) else panic("every piece is within the limits")
  @draft = Composition { title: title_from(piece.title), design }
  @set_aside = []
  @audition = none
}

pub fn close() {
  @draft = none
  @audition = none
}

pub fn toggle_audition(part: Audition) { @audition = if @audition == part { none } else { part } }

pub fn set_title(title: Title) {
  if edit @draft is some(it) { it.title = title }
}

pub fn change(make_edit: fn(edit Design)) {
  var changed = copy @draft else return
  make_edit(edit changed.design)
  @draft = changed
}

pub fn ask_for_unison() {
  if @present?.goal is some(:rhythm(notes)) { @set_aside = notes }
  change(it => it.set_goal(:unison))
}

pub fn ask_for_rhythm() {
  notes = copy @set_aside
  if @present?.goal == :unison { change(it => it.set_goal(:rhythm(notes))) }
}

task judge {
  restart on @present

  design = copy @present else return
  found = (await worker.run(() => verdict_on(design))) else verdict_on(design)
  @judged = (design, found)
}
