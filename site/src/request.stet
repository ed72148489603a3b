// What's been asked for, in words.
import ./goal { Note }
import ./names
import ./play
import ./voice { Voice }

pub view Request() {
  <div class="request">
    <h3>"The request"</h3>
    <ul>
      match play.game.puzzle.goal {
        :unison => <li class.met={play.is_won}>"Everyone together, on any beat"</li>
        :rhythm(notes) => for voice in Voice.all if notes.any(note => note.voice == voice) {
          <RequestedPart voice={voice} notes={notes}/>
        }
      }
    </ul>
  </div>
}

view RequestedPart(voice: Voice, notes: [Note]) {
  live asked = goal.beats_of(voice, notes)
  live played = goal.beats_of(voice, goal.notes_played(play.stack.voices, play.game.pattern))

  <li class.met={@asked == @played} style.color={voice.color}>
    "{voice.label} on {names.listed(@asked.map(beat => "{beat + 1}"))}"
  </li>
}
