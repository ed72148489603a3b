// The dialog that explains the game.
import widgets/dialog
import widgets/shortcuts
import ./keys

pub view Help(on.close) {
  <dialog.Dialog class="help" aria-label="How to play" on.close={on.close()}>
    <header>
      <h2>"How to play"</h2>
      <button on.click={on.close()}>"Close"</button>
    </header>
    <p>
      "Each metronome ticks once a bar, on one of eight beats. Move the ticks until they play the request."
    </p>
    <ol>
      <li>
        <b>"Choose a beat"</b>
        " on the dial. The arrow over each metronome shows which way it's swinging on that beat."
      </li>
      <li>
        <b>"Shove a board."</b>
        " Press the arrow at either end, or drag the board by any part of it. The shove lands on your beat, however long you take."
      </li>
      <li>
        <b>"Everything above it moves by one beat."</b>
        " A metronome that's swinging with the shove is hurried, and ticks sooner. One that's swinging against it is delayed."
      </li>
    </ol>
    <p>
      "Two that are in step on the same board never separate, but Undo is free. Win in par for three stars, or within two more shoves for two."
    </p>
    <h3>"Keys"</h3>
    <p>
      <kbd>"1"</kbd>
      " to "
      <kbd>"8"</kbd>
      " choose a beat. The arrow keys pick a board and a side, and "
      <kbd>"Enter"</kbd>
      " shoves."
    </p>
    <shortcuts.Sheet class="keys" commands={keys.listed_keys}/>
  </dialog.Dialog>
}
