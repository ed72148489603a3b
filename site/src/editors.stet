// The controls for each part of a draft.
import icons { Icon }
import ./controls
import ./design { Design, fewest_metronomes, most_boards, most_metronomes }
import ./drafting { Audition }
import ./goal { Note }
import ./hearing
import ./names { letter_of, wood_of }
import ./stack { Board }
import ./starts { highest_par_to_find }
import ./swing { Beat, beats_in_bar }
import ./transport
import ./voice { Voice }

live beat_heard = transport.heard_to.floor().to_int()

// The beat to light in this part's rows, if it's the one being heard.
fn lit_beat(part: Audition) -> Int? {
  if hearing.source == :draft(part) { @beat_heard } else { none }
}

view Hear(part: Audition) {
  <button
    aria-label="Hear the {part.name}"
    aria-pressed={hearing.source == :draft(part)}
    on.click={controls.toggle_audition(part)}
  >
    <Icon name={icons.ear}/>"Hear"
  </button>
}

pub view Metronomes(design: Design) {
  <section aria-label="The start">
    <header>
      <h3>"The start"</h3>
      <button
        disabled={design.start.size == most_metronomes}
        on.click={drafting.change(it => it.add_metronome())}
      >
        <Icon name={icons.plus}/>"Add a metronome"
      </button>
      <Hear part={:start}/>
    </header>
    for column, note in design.start key column {
      <MetronomeRow column={column} note={note} may_go={design.start.size > fewest_metronomes}/>
    }
  </section>
}

view MetronomeRow(column: Size, note: Note, may_go: Bool) {
  live letter = letter_of(column)
  lit = lit_beat(:start)

  <div class="line player" style.color={note.voice.color}>
    <div class="name">
      <b>{@letter}</b>
      <select
        aria-label="Voice of {@letter}"
        value={note.voice}
        on.change={drafting.change(it => it.set_voice(column, value))}
      >
        for voice in Voice.all { <option value={voice.name}>{voice.label}</option> }
      </select>
    </div>
    <div class="beats" role="radiogroup" aria-label="Starting beat of {@letter}">
      for beat in 0..beats_in_bar {
        <label class="cell" class.now={lit == beat}>
          <input
            type="radio"
            name="start-{column}"
            aria-label="Start {@letter} on beat {beat + 1}"
            checked={note.beat == beat}
            on.change={drafting.change(it => it.set_beat(column, beat))}
          />
          <span>"{beat + 1}"</span>
        </label>
      }
    </div>
    <button
      class="ghost icon remove"
      aria-label="Remove {@letter}"
      disabled={not may_go}
      on.click={drafting.change(it => it.remove_metronome(column))}
    >
      <Icon name={icons.x}/>
    </button>
  </div>
}

fn span_of(board: Board) -> Text {
  between = if board.last == board.first + 1 { "and" } else { "to" }
  "{letter_of(board.first)} {between} {letter_of(board.last)}"
}

// Only the boards that have a place are offered.
pub view Boards(design: Design) {
  live room = design.room_for_boards()

  // This takes the focus when the button that had it goes.
  <section aria-label="The boards" tabindex="-1">
    <h3>"The boards"</h3>
    <ul class="laid">
      for place, board in design.boards key (board.first, board.last) {
        wood = wood_of(place)
        <li style.background-color={wood.color}>
          <span><b>{wood.label}</b> " under {span_of(board)}"</span>
          if place > 0 {
            <button
              class="ghost icon remove"
              aria-label="Remove {wood.label}"
              on.click={drafting.change(it => it.remove_board(board))}
            >
              <Icon name={icons.x}/>
            </button>
          }
        </li>
      }
    </ul>
    <div class="room">
      <p>
        if design.boards.size == most_boards {
          "Four boards are the most."
        } else if @room.is_empty() {
          "Another board needs two or more neighbors, beside the others or wholly on one."
        } else {
          "Add one under"
        }
      </p>
      for board in @room key (board.first, board.last) {
        <button
          aria-label="Add a board under {span_of(board)}"
          on.click={drafting.change(it => it.add_board(board))}
        >
          {span_of(board)}
        </button>
      }
    </div>
  </section>
}

pub view RequestGrid(design: Design) {
  <section aria-label="The request" tabindex="-1">
    <header>
      <h3>"The request"</h3>
      <button aria-pressed={design.goal == :unison} on.click={drafting.ask_for_unison()}>
        "Unison"
      </button>
      <button aria-pressed={design.goal != :unison} on.click={drafting.ask_for_rhythm()}>
        "Rhythm"
      </button>
      <Hear part={:request}/>
    </header>
    match design.goal {
      :unison => <p>"Everyone together, on any beat"</p>
      :rhythm(notes) => {
        // A voice that has lost its metronomes keeps its row until its notes are taken off.
        used = (design.start + notes).map(it => it.voice)
        voices = Voice.all.filter(voice => used.has(voice))
        for voice in voices {
          <VoiceRow voice={voice} voices={voices} notes={notes}/>
        }
      }
    }
  </section>
}

view VoiceRow(voice: Voice, voices: [Voice], notes: [Note]) {
  lit = lit_beat(:request)

  <div class="line part" style.color={voice.color}>
    <div class="name">{voice.label}</div>
    <div class="beats" role="group" aria-label={voice.label}>
      for beat in 0..beats_in_bar {
        note = Note { voice, beat }
        <label class="cell" class.now={lit == beat}>
          <input
            type="checkbox"
            id="note-{voice.name}-{beat}"
            aria-label="{voice.label} on beat {beat + 1}"
            checked={notes.has(note)}
            on.change={drafting.change(it => it.toggle_note(note))}
            on.keydown.left.prevent={go_to(voices, note, 0, -1)}
            on.keydown.right.prevent={go_to(voices, note, 0, 1)}
            on.keydown.up.prevent={go_to(voices, note, -1, 0)}
            on.keydown.down.prevent={go_to(voices, note, 1, 0)}
          />
          <span>"{beat + 1}"</span>
        </label>
      }
    </div>
  </div>
}

// The arrow keys move about the grid, and go round at its edges.
fn go_to(voices: [Voice], from: Note, rows: Int, beats: Int) {
  row = voices.find(from.voice) else return
  voice = voices[(row + rows).floor_mod(voices.size)]
  Window.focus("note-{voice.name}-{(from.beat + beats).floor_mod(beats_in_bar)}")
}

pub view StartFinder() {
  <section class="finder" aria-label="Finding a start">
    <div>
      <button on.click={drafting.search()}><Icon name={icons.dices}/>"Find a start"</button>
      "with par"
      <select
        aria-label="Par to find"
        value={drafting.par_wanted}
        on.change={drafting.choose_par(value)}
      >
        for par in 1..=highest_par_to_find { <option value="{par}">"{par}"</option> }
      </select>
    </div>
    <p role="status" class.told={drafting.finding is not none}>
      if drafting.search.running {
        "Looking for a start…"
      } else {
        {
          drafting.finding?.words(drafting.par_wanted)
            else "Most starts can't be won. This changes only the starting beats."
        }
      }
    </p>
  </section>
}
