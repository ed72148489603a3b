// The stack of a draft, with each metronome under a tag that gives its starting beat.
import ./board { Rollers, Timber }
import ./design { Design }
import ./goal { Note }
import ./layout
import ./metronome { Metronome }
import ./names { letter_of, wood_of }

pub view Sketch(design: Design) {
  live stack = design.stack()

  <svg
    class="sketch"
    viewBox={layout.view_box(@stack)}
    preserveAspectRatio="xMidYMax meet"
    role="group"
    aria-label="The draft's stack"
  >
    for board in 0..@stack.boards.size {
      plank = layout.plank_of(@stack, board)
      <g class={wood_of(board).name}>
        <Rollers plank={plank} rolled={0.0}/>
        <Timber plank={plank} wood={wood_of(board)}/>
        for column, note in design.start if @stack.stands_on(board, column) key column {
          <DraftMetronome column={column} note={note} floor={plank.top}/>
        }
      </g>
    }
  </svg>
}

view DraftMetronome(column: Size, note: Note, floor: F64) {
  <g
    role="img"
    aria-label="{letter_of(column)}, {note.voice.label}, starts on beat {note.beat + 1}"
    transform="translate({layout.column_middle(column)} {floor})"
  >
    <Metronome column={column} voice={note.voice} point={F64(note.beat)}/>
    <g class="tag" transform="translate(0 -204)">
      <circle r="21"/>
      <text>"{note.beat + 1}"</text>
    </g>
  </g>
}
