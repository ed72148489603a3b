import ./dial { Dial }
import ./play
import ./prompter { Prompter }
import ./request { Request }
import ./speaker { Speaker, WebSpeaker }
import ./stage { Stage }
import ./toolbar { Moves, Playback, SoundButton }
import ./transport

with Speaker = WebSpeaker {}

view Page() {
  <div class="theater">
    <header>
      <h1>"Nudge the Metronomes"</h1>
      <SoundButton/>
    </header>
    <main>
      <hgroup>
        <h2>{play.piece.title}</h2>
        <p>{play.piece.remark}</p>
      </hgroup>
      <div class="asked"><Request/></div>
      <div class="spotlight">
        <Caption/>
        <Stage/>
      </div>
      <div class="clock"><Dial/></div>
      <div class="moves"><Prompter/><Moves/></div>
      <div class="playback"><Playback/></div>
    </main>
  </div>
}

view Caption() {
  <p class="caption">
    if transport.is_playing_request {
      "The metronomes are resting while you hear the request"
    } else {
      "The arrows show which way each one swings on " <b>"beat {play.beat + 1}"</b>
    }
  </p>
}
