// The draft that's being composed, and what the page has worked out about it.
import ./background
import ./composition { Composition, Title, title_from }
import ./design { Design }
import ./goal { Note }
import ./hearing
import ./program { Piece }
import ./repertoire { Work }
import ./starts { Finding, find_start, highest_par_to_find }
import ./verdict { Verdict, verdict_on }

pub var draft: Composition? = none

// A part of the draft that can be heard.
pub type Audition = start | request

// A rhythm's notes are kept here while the request is unison.
var set_aside = List<Note>()

pub var par_wanted = 1

// What the latest search for a start came to. The next edit clears it.
pub var finding: Finding? = none

// A verdict keeps the design that it's about, so it can't be shown for a different one.
var judged: (Design, Verdict)? = none

live present = @draft?.design

// This is none while the page is thinking.
pub live verdict = if @judged is some((design, found)) and design == @present {
  found
} else {
  none
}

pub live work = if @draft is some(draft) and @verdict is some(:playable(solved)) {
  Work { title: draft.title, solved }
} else {
  none
}

// Unison may be on any beat, so it's heard on the first.
pub fn notes_of(part: Audition) -> List<Note> {
  design = @present else return []
  if part == :start { return design.start }
  :rhythm(notes) = design.goal else return design.start.map(it => Note { ..it, beat: 0 })
  notes
}

pub fn open(piece: Piece) {
  close()
  design = Design.copied_from(piece.puzzle) else panic("every piece is within the limits")
  @draft = Composition { title: title_from(piece.title), design }
  @set_aside = []
  @par_wanted = min(piece.puzzle.par, highest_par_to_find)
}

pub fn close() {
  drop_search()
  @draft = none
  hearing.leave_draft()
}

pub fn set_title(title: Title) {
  drop_search()
  if edit @draft is some(it) { it.title = title }
}

pub fn change(make_edit: fn(edit Design)) {
  drop_search()
  var changed = copy @draft else return
  make_edit(edit changed.design)
  @draft = changed
}

pub fn ask_for_unison() {
  if @present?.goal is some(:rhythm(notes)) { @set_aside = notes }
  change(it => it.set_goal(:unison))
}

pub fn ask_for_rhythm() {
  notes = copy @set_aside
  if @present?.goal == :unison { change(it => it.set_goal(:rhythm(notes))) }
}

pub fn choose_par(par: Int) {
  drop_search()
  @par_wanted = par
}

pub action search() {
  restart if running

  @finding = none
  design = copy @present else return
  (par, luck) = (@par_wanted, Random.below(1 << 30))
  found = await background.run(() => find_start(design, par, luck))
  if found is :start(pattern) and edit @draft is some(it) { it.design.set_pattern(pattern) }
  @finding = found
}

fn drop_search() {
  search.stop()
  @finding = none
}

task judge {
  restart on @present

  design = copy @present else return
  found = await background.run(() => verdict_on(design))
  @judged = (design, found)
}
