import icons { Icon }
import site
import ./dial { Dial }
import ./play
import ./playbill { Playbill }
import ./prompter { Prompter }
import ./request { Request }
import ./speaker { Speaker, WebSpeaker }
import ./stage { Stage }
import ./toolbar { Moves, Playback, SoundButton }
import ./transport

const config = site.Config { base: "./" }

with Speaker = WebSpeaker {}

view Page() {
  var is_choosing = false

  <div class="theater">
    <title>"{play.piece.title} · Nudge the Metronomes"</title>
    <header>
      <h1>"Nudge the Metronomes"</h1>
      <button class="ghost" on.click={@is_choosing = true}>
        <Icon name={icons.list_music}/>"Program"
      </button>
      <SoundButton/>
    </header>
    <main>
      <hgroup>
        <h2>{play.piece.title}</h2>
        <p>{play.piece.remark}</p>
      </hgroup>
      <div class="asked"><Request/></div>
      <div class="spotlight" class.lit={play.is_won}>
        <Caption/>
        <Stage/>
      </div>
      <div class="clock"><Dial/></div>
      <div class="moves"><Prompter/><Moves/></div>
      <div class="playback"><Playback/></div>
    </main>
    if @is_choosing { <Playbill on.close={@is_choosing = false}/> }
  </div>
}

view Caption() {
  <p class="caption">
    if transport.is_playing_request {
      "The metronomes are resting while you hear the request"
    } else if play.is_won {
      "Just as requested. Stay and listen for as long as you like"
    } else {
      "The arrows show which way each one swings on " <b>"beat {play.beat + 1}"</b>
    }
  </p>
}
