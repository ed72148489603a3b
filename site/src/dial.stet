// The bar as a clock face. It shows when each metronome ticks and what's been asked for, and it's
// where a beat is chosen.
import icons { Icon }
import ./advice
import ./arrow { Arrow }
import ./controls
import ./goal { Note }
import ./hearing
import ./motion
import ./names { letter_of }
import ./play
import ./pose
import ./swing { Beat, beats_in_bar }
import ./tracks { degrees, rim, spot }
import ./transport

live voices = play.stack.voices
live token_radius = tracks.width(@voices) / 2.0 - 0.5

pub view Dial() {
  <div class="dial" role="group" aria-label="The beat to shove on">
    <svg viewBox="-200 -200 400 400" aria-hidden="true">
      <Halves/>
      for column in 0..@voices.size { <circle class="track" r={tracks.radius(@voices, column)}/> }
      for beat in 0..beats_in_bar {
        <path class="spoke" d="M {spot(F64(beat), 36.0).text()} L {spot(F64(beat), rim).text()}"/>
      }
      <path
        class="hand"
        d="M -2.5 0 L 0 {-rim} L 2.5 0 Z"
        transform="rotate({degrees(transport.position)})"
      />
      <circle class="pin" r="6"/>
      if play.game.puzzle.goal is :rhythm(notes) {
        for i, note in notes key i { <Outline note={note}/> }
      }
      if not hearing.is_request {
        <g class="forecasts">
          for column in 0..@voices.size { <Forecast column={column}/> }
        </g>
        <g class="tokens">
          for column in 0..@voices.size { <Token column={column}/> }
        </g>
      }
      for beat in 0..beats_in_bar {
        <path
          class="slice"
          role="presentation"
          d={tracks.slice(F64(beat) - 0.5, F64(beat) + 0.5)}
          on.click={controls.choose_beat(beat)}
        />
      }
    </svg>
    for beat in 0..beats_in_bar { <BeatButton beat={beat}/> }
  </div>
}

// On the chosen beat, all that's in the light half swings right, and all that's in the dark half
// swings left.
view Halves() {
  live from = F64(play.beat) - 0.5

  <circle class="face" r={rim}/>
  <path class="light-half" d={tracks.slice(@from, @from + 4.0)}/>
  <circle class="rim" r={rim}/>
  <g transform="translate({spot(@from + 2.0, 22.0).text()}) scale(0.6)"><Arrow side={:right}/></g>
  <g transform="translate({spot(@from + 6.0, 22.0).text()}) scale(0.6)"><Arrow side={:left}/></g>
}

view Outline(note: Note) {
  live is_played = goal.notes_played(@voices, play.game.pattern).has(note)
  live shade = if hearing.is_request {
    0.3 + 0.7 * motion.flash(F64(note.beat), transport.heard_to)
  } else if @is_played {
    0.3
  } else {
    0.0
  }

  if tracks.band(@voices, note.voice) is some((inner, outer)) {
    reach = @token_radius + 2.5
    <rect
      class="outline"
      class.filled={@shade > 0.0}
      fill-opacity={@shade}
      style.color={note.voice.color}
      transform="rotate({degrees(F64(note.beat))})"
      x={-reach}
      y={-outer - reach}
      width={2.0 * reach}
      height={outer - inner + 2.0 * reach}
      rx={reach}
    />
  }
}

// Where the planned shove would take a metronome.
view Forecast(column: Int) {
  live point = play.game.pattern[column]
  live radius = tracks.radius(@voices, column)

  if controls.foreseen[column] != @point {
    to = F64(@point) + motion.steps(@point, controls.foreseen[column])
    place = spot(to, @radius)
    <g class="forecast" style.color={@voices[column].color}>
      <path d={tracks.arc(F64(@point), to, @radius)} stroke-width={@token_radius * 0.8}/>
      <circle transform="translate({place.text()})" r={@token_radius * 0.72}/>
    </g>
  }
}

view Token(column: Int) {
  live place = spot(pose.point_of(column), tracks.radius(@voices, column))
  live flash = pose.flash_at(pose.point_of(column))

  <g class="token" style.color={@voices[column].color} transform="translate({@place.text()})">
    <circle class="glow" r={@token_radius + 9.0 * @flash} opacity={0.45 * @flash}/>
    <circle r={@token_radius}/>
    <text font-size={1.1 * @token_radius + 4.0}>{letter_of(column)}</text>
  </g>
}

view BeatButton(beat: Beat) {
  live place = spot(F64(beat), 45.0)
  live is_advised = advice.hint?.beat == beat and play.beat != beat

  <button
    class="plain beat"
    class.advised={@is_advised}
    aria-label="Beat {beat + 1}"
    aria-description={if @is_advised { "The hint's beat" }}
    aria-pressed={play.beat == beat}
    style.left="{50.0 + @place.x}%"
    style.top="{50.0 + @place.y}%"
    on.click={controls.choose_beat(beat)}
  >
    "{beat + 1}"
  </button>
  if @is_advised {
    // It's a little further round the rim, where it hides nothing.
    beside = spot(F64(beat) + 0.28, 45.0)
    <span class="bulb" style.left="{50.0 + beside.x}%" style.top="{50.0 + beside.y}%">
      <Icon name={icons.lightbulb}/>
    </span>
  }
}
