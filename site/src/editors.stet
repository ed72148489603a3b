// The controls for each part of a draft.
import icons { Icon }
import ./design { Design, fewest_metronomes, most_metronomes }
import ./drafting
import ./goal { Note }
import ./names { letter_of }
import ./swing { beats_in_bar }
import ./voice { Voice }

pub view Metronomes(design: Design) {
  <section aria-label="Metronomes">
    <header>
      <h3>"The start"</h3>
      <button
        disabled={design.start.size == most_metronomes}
        on.click={drafting.change(it => it.add_metronome())}
      >
        <Icon name={icons.plus}/>"Add a metronome"
      </button>
    </header>
    for column, note in design.start key column {
      <Player column={column} note={note} may_go={design.start.size > fewest_metronomes}/>
    }
  </section>
}

view Player(column: Size, note: Note, may_go: Bool) {
  live letter = letter_of(column)

  <div class="line player" style.color={note.voice.color}>
    <div class="name">
      <b>{@letter}</b>
      <select
        aria-label="Voice of {@letter}"
        value={note.voice}
        on.change={drafting.change(it => it.set_voice(column, value))}
      >
        for voice in Voice.all { <option value={voice.name}>{voice.label}</option> }
      </select>
    </div>
    <div class="beats" role="radiogroup" aria-label="Starting beat of {@letter}">
      for beat in 0..beats_in_bar {
        <label class="cell">
          <input
            type="radio"
            name="start-{column}"
            aria-label="Start {@letter} on beat {beat + 1}"
            checked={note.beat == beat}
            on.change={drafting.change(it => it.set_beat(column, beat))}
          />
          <span>"{beat + 1}"</span>
        </label>
      }
    </div>
    <button
      class="ghost icon remove"
      aria-label="Remove {@letter}"
      disabled={not may_go}
      on.click={drafting.change(it => it.remove_metronome(column))}
    >
      <Icon name={icons.x}/>
    </button>
  </div>
}
