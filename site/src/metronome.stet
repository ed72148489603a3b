// One metronome, drawn standing on the origin.
import ./names { letter_of }
import ./pose
import ./voice { Voice }

const widest_angle = 23.0

fn tilt(lean: F64) -> Text { "rotate({(lean * widest_angle).to_fixed(2)} 0 -42)" }

// `point` is where in the bar it ticks.
pub view Metronome(column: Int, voice: Voice, point: F64) {
  flash = pose.flash_at(point)

  <g class="metronome" style.color={voice.color}>
    <circle class="halo" cx="58" cy="-158" r={27.0 + 13.0 * (1.0 - flash)} opacity={flash}/>
    <path class="bracket" d="M 22 -92 C 50 -96 62 -116 60 -148"/>
    <Case letter={letter_of(column)} flash={flash}/>
    <g transform="translate(59 -158) rotate({-22.0 * flash}) scale({1.0 + 0.3 * flash})">
      <Instrument voice={voice}/>
    </g>
    <g class="arm" transform={tilt(pose.lean_at(point))}>
      <path class="rod-edge" d="M 0 -42 V -164"/>
      <path class="rod" d="M 0 -42 V -164"/>
      <path class="weight" d="M -10 -126 H 10 L 7 -106 H -7 Z"/>
      <circle class="knob" cy="-165" r="4.5"/>
    </g>
    <circle class="knob" cy="-42" r="5"/>
  </g>
}

view Case(letter: Str, flash: F64) {
  <path class="feet" d="M -36 -5 h 12 v 5 h -12 Z M 24 -5 h 12 v 5 h -12 Z"/>
  <path class="case" d="M -43 -6 L -15 -136 L 0 -144 L 15 -136 L 43 -6 Z"/>
  <path class="shade" d="M 0 -144 L 15 -136 L 43 -6 H 34 L 10 -132 Z"/>
  <path class="face" d="M -27 -42 L -9 -128 H 9 L 27 -42 Z"/>
  <path class="lamp" d="M -27 -42 L -9 -128 H 9 L 27 -42 Z" opacity={flash}/>
  <path class="scale" d="M -5 -116 h 10 M -5 -104 h 10 M -5 -92 h 10 M -5 -80 h 10 M -5 -68 h 10"/>
  <text class="letter" y="-11">{letter}</text>
}

// What the pendulum strikes, drawn around the origin.
view Instrument(voice: Voice) {
  match voice {
    :drum => {
      <path class="instrument" d="M -11 -6 v 12 a 11 5 0 0 0 22 0 v -12 Z"/>
      <ellipse class="skin" cy="-6" rx="11" ry="5"/>
    }
    :clap => <path class="instrument" d="M -1 12 L -11 -9 L -4 -12 Z M 1 12 L 11 -9 L 4 -12 Z"/>
    :block => {
      <rect class="instrument" x="-11" y="-8" width="22" height="17" rx="2"/>
      <path class="slit" d="M -7 -2 h 14"/>
    }
    else => {
      <circle class="brass" cy="10" r="3"/>
      <path class="instrument" d="M -11 8 C -6 2 -9 -11 0 -11 C 9 -11 6 2 11 8 Z"/>
    }
  }
}
