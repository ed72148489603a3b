// What's being heard, on either screen. The sound and the drawings all go by this.
import ./drafting { Audition }
import ./goal { Note }
import ./play

// `piece` is the metronomes on stage, and `request` is the rhythm that they've been asked for.
pub type Source = piece | request(List<Note>) | draft(Audition)

var chosen = Source.piece

// This is none while the piece is off stage, unless part of a draft has been asked for.
pub live source: Source? = if play.is_on_stage or @chosen is :draft(_) { @chosen } else { none }

// The metronomes rest meanwhile, and the dial shows the request alone.
pub live is_request = @source is some(:request(_))

// A piece that's off stage keeps its notes, so a held beat doesn't sound again when it comes back.
pub live notes = match @chosen {
  :piece => goal.notes_played(play.stack.voices, play.game.pattern)
  :request(asked) => asked
  :draft(part) => drafting.notes_of(part)
}

pub fn choose(next: Source) { @chosen = next }

pub fn leave_draft() {
  if @chosen is :draft(_) { @chosen = :piece }
}
