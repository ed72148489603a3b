import ./play
import ./stage { Stage }

view Page() {
  <div class="theater">
    <header>
      <h1>"Nudge the Metronomes"</h1>
    </header>
    <main>
      <hgroup>
        <h2>{play.piece.title}</h2>
        <p>{play.piece.remark}</p>
      </hgroup>
      <div class="spotlight"><Stage/></div>
    </main>
  </div>
}
