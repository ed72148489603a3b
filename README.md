# Nudge the Metronomes

A puzzle that you can hear. Metronomes stand on boards that roll on other boards, and each ticks on one of the eight beats of a bar. Shove the boards until the clatter becomes the rhythm that you were asked for.

1. **Choose a beat** on the dial. The arrow over each metronome shows which way it swings on that beat, and *Hold* stops the pendulums there.
2. **Shove a board,** by pressing the arrow at either end, or by dragging any part of it, arrows included. Pointing at an arrow, or dragging without letting go, shows what would happen.
3. **Listen.** Whatever was swinging with the shove now ticks a beat sooner, and whatever was swinging against it ticks a beat later.

There are sixteen pieces, and then as many encores as you like. You can also [compose](#composing) your own, and send it to a friend as a link. *How to play* lists the keys. All the sound is synthesized in the page, and the only things saved are your best scores, your own pieces and the [tempo](#the-tempo), in your own browser.

It's written in Stet, whose pages are experimental. It has been tried only in Chromium. These commands need Node 22.15 or later, and the tests need Chromium too. The scripts in test/ also need Python 3.10 or later, on Linux or macOS.

    stet run --watch       # serves it at http://127.0.0.1:8080
    stet test              # runs the tests
    stet test --scripts    # also listens to the built page, and handles it
    stet prove             # proves the claims
    stet release           # writes the site to site/dist, which works from any folder

## The rules that it keeps

The proofs cover what the game works out. For every rule, it's only tested that a press or a key reaches the right code, and that the page shows, says and plays the answer. The last column has each rule's other gaps.

| Rule | What's proved | What's only tested |
|-|-|-|
| A shove moves each metronome above its board by exactly one step, chosen by its swing. | Each one above the board goes one beat sooner if it swings with the shove, and one later if it doesn't. No other moves. It swings right on just the beat of its tick and the three before. | That a drag never shoves against the pull, and that a press or a drag makes at most one shove. |
| Two in step on the same board never separate. | They stay in step through any run of shoves. Two on one board that are an odd number of beats apart stay an odd number apart. A pair that's picked to explain a dead end is in step on one board. | That each piece's boards lie wholly on those below. That the pair is the reason for the dead end. |
| The ticks heard match the positions shown. | Each looping tick is scheduled for its own beat and no other, however long it plays. The schedule and the picture count from the same place in the bar. The tick that's worked out for a late metronome to come in on is its very next one. | That every metronome is scheduled, on the beat that's shown, and again after each change. All timing in seconds, so that sound and picture stay together at any tempo and when the page is held up. That no lamp lights before its looping tick is heard. A held beat's ticks, and the silence when it's muted, held or hidden. |
| Hesitation costs nothing. | Where the metronomes are follows from the start and the shoves alone. A shove is only a board, a beat and a side, with no time. | That the page makes no shove by itself. That a slow hint doesn't overrule a beat that's been chosen since. |
| You win by unison or the requested rhythm. | Unison is won just when all share a beat, and a rhythm just when the notes played are the notes asked for. If a rhythm is right but early or late, the game can always tell, and by the fewest beats. | That the page points this out, which it does unless it's showing a hint or a dead end. |
| Par is the fewest shoves, and hints are right. | If the solver gives a route, it wins and none is shorter. If it gives none, no route of any length wins. Every encore can be won, and its par is the fewest shoves and at least four. | That the sixteen pieces' pars are the solver's. That a hint or a dead end is the solver's answer for the present position. |
| A link to a piece or an encore always gives the same puzzle. | An encore is made without the clock or the device's random numbers. | That the first 300 encores, which use every groove, stay the same in every detail, and that four of them, up to the largest, start the same on the page. That the sixteen pieces keep their addresses, order and pars. |
| Playing again can't spoil a score. | Recording a win keeps the lower count. It changes no other piece's score, adds none, and takes away no star. A count earns the stars that are given below. | That just the wins are recorded, each with its own piece and count. Saving and loading, also from two tabs. |
| A damaged score costs no other. | Of the whole numbers found in what's saved, each piece gets its lowest that's at least 1, and otherwise no score. No saved text gives a score under 1. | Finding those numbers in the text, whatever is beside them. That the next win saves them all again. |
| A draft's boards always stack properly. | Every draft has two to six metronomes and one to four boards, in the woods' order. Oak is under all, the others are under two or more, and any two are side by side or one is shorter and on the other. A board can be added just when that would still be so. | That the other edits do what they say. |
| A title's limits cut only what was just typed. | When typing is cut to fit, the text on both sides of it stays whole, what's kept is the start of the typing, and the caret is worked out to follow that. | Telling what was typed from what was there. That as much is kept as fits. Input methods, and moving the caret. The limits themselves, which are checked whenever a title is made. |
| A composed piece can be won in its par and no fewer shoves, however its link was made. | That's so of every draft or link that's accepted, and its par is at least 1. A verdict that the start already wins, or that no run of shoves does, is true. | That a draft or link which can be won is accepted. The verdicts that name a voice. That the verdict on show is the present draft's. All of *Find a start*, which is compared with the solver on every start of small puzzles. |
| A link gives everyone the very piece that was composed. | The code in a link reads back as the same title, voices, boards, start and request. Cut short anywhere, it reads as nothing. | That the address and the clipboard carry the code whole, and that old links go on working. |
| Composing never loses or worsens a score. | Unless you've just shoved, nothing is saved but under the names kept for *Your pieces* and the tempo. Two composed puzzles have the same name for their score just when their voices, boards, start and request are the same. | That the scores are saved apart from those two, and that listing a piece after a win leaves them alone. That a composed piece never shares a score with one of the sixteen or an encore. That the order of the edits doesn't matter. All of *Your pieces*, also from two tabs. |
| The tempo changes only how fast the bar goes. | It's always from 80 to 320 in twenties, and a step is 20, with none past either end. A saved tempo that isn't one of these gives 240. The length that's worked out for a bar is true to one part in ten thousand. The code that changes the tempo saves only under the tempo's own name. | That a bar really takes that long, and that each bell keeps its pitch. That a change doesn't turn the sound on, restart the bar, or lose or double a tick. That it leaves the attempt, shoves, links and scores alone. Remembering it, also from two tabs. |

Taking a shove, undoing it and putting it into words are proved never to panic, however long the attempt, apart from naming a board or a metronome. It isn't proved that the rest of the page never panics, or that the solver or the making of an encore always finishes. The proofs about what the page loops and saves rely on Stet's model of a page, which is experimental. One rule is checked on every call: a link is only read if writing its piece gives the same link again.

These tests cover most of what isn't proved:

- site/src/play.tests makes random runs of moves, many of them while a board is still rolling. After each it compares what's shown, and what a fake speaker has been told to loop, with a plain model.
- test/listen.py records the built page's real Web Audio, rendered offline in Chromium. It finds each bell by its pitch, and requires it to sound within 8 ms of its lamp and of the dial's hand, also with the delay of wireless headphones. The drum, the clap and the wood block are compared with the hand alone, in one request. The sound device's clock is simulated, and nothing judges how good it sounds.
- test/hold_up.py makes the same recordings with the page held up for up to 2.5 s, before and after each call of Web Audio that starts a loop.
- test/pace.py records the bells at all thirteen tempos, and with the tempo changed at random, also while the page is held up. It checks two bells' pitches closely at four tempos. The drum, the clap and the wood block are only listened to at 240.
- site/src/advice.tests and site/src/keys.tests make random runs of hints, and of arrow keys mixed with the pointer. site/src/dragging.tests presses and drags at random, with a mouse and a finger. test/handle.py drags the built page's boards with each mouse button, and plays an attempt of 10,000 shoves.
- site/src/drafting.tests mixes edits, searches and pauses at random, and compares each verdict with the draft on show. test/compose.py composes the largest piece on the built page, refuses it the clipboard, makes and takes back random edits while it watches the focus, and requires that each of the composer's controls can be reached at eight sizes. It also clicks each of the Program's links with each key that can be held, and opens real tabs and windows. Cmd-click hasn't been tried on a Mac.
- test/title.py types, pastes and spells at random places in a title, and compares the field and its caret with a plain list. test/contrast.py reads pictures of a dark and a light high-contrast theme, in which whatever is on has to look marked. The input method and the themes are Chromium's emulations.
- site/src/scores.tests saves random mixtures of good and damaged counts, and reads back the Program and what the next win saves.
- test/look.py plays every piece, an encore of each groove and stack, and three of the largest composed pieces, on three sizes of touch screen and on random larger ones. It requires that nothing is covered, cut off or too small. It has only the fonts of the machine that runs it. It also reads a picture of each voice's tick, in which the pendulum and what it strikes have to stay clear.

## Where the brief was silent

- A pendulum goes there and back once a bar. It swings right on the beat of its tick and the three before, and left on the other four.
- A board can be shoved either way. Left on one beat does the same as right half a bar later.
- A shove takes effect at once. The bar jumps to its beat, waits there without ticking while the board rolls, and goes on.
- Unison may be on any beat, but a rhythm has to be on the beats that it names. The page says so when it's right but early or late. Any metronome with the right voice may play a note, and spare ones may double up.
- Undo and hints are free. A win in par earns three stars, one within two more shoves earns two, and any other earns one. A won piece takes no more shoves until it's undone or started over.
- A hint chooses its beat when it comes, unless you've chosen one since asking. It stays on show until the game changes. Its arrow is lit while its beat is chosen, and while another is, its beat has a dashed ring and a bulb on the dial.
- The arrow keys step from the handle that has the focus. A key that's held down acts once, except for Undo and the up and down arrows. The letter keys need a Latin layout.
- A drag needs 16 px sideways, and does nothing if it's brought back to less. A press on an arrow that has gone that far is a drag, whichever arrow it was. One that never does is a press of that arrow if it's let go there, and otherwise nothing. A finger on an arrow doesn't scroll the page.
- A press or a drag does nothing if the page misses its release, as it may behind a menu.
- In a window of at least 360x640 or 800x390, the request, the stage, the dial, the prompter, the count and the buttons are all in sight at once, and each arrow and beat is at least 24 px both ways to press. Where the remark or the dial's legend doesn't fit, *About* shows them. A smaller window may scroll. These sizes are for the browser's usual text size.
- In a high-contrast theme, a marked cell in Compose and the open piece's card are filled, the focus is a ring, and the beat that's being heard has a line above and below its number.
- Every piece is open from the start. A reload keeps the piece and the scores. An unfinished attempt isn't kept, since a win takes only a few shoves.
- A saved count that isn't a whole number of at least 1 is no score, and costs no other piece its own. The same goes for one that's too large for 64 bits. If a piece is saved twice, its better count stands. Text that isn't scores at all gives none, and the next win moves it to "scores.unread".
- The page has its site to itself, so the scores are saved under the plain name "scores", the tempo under "tempo", and each of *Your pieces* under "piece/" and its id.
- Sound starts when you first choose a beat, shove or hold, unless you've muted it. *Hear the request* turns it on even then, and the metronomes rest meanwhile, so that what's shown is still what's heard. A hidden tab is silent, and hiding it or muting cuts off whatever is still ringing. If the browser holds the sound back, the next press that asks for sound drops what was waiting.
- If the page is held up as it starts a loop, a tick that it's too late for is left out or cut short, and that metronome comes in on its beat in a later bar.
- A held beat's lamps light as soon as it's chosen, so with wireless headphones its ticks come a little after them.

## The tempo

*Slower* and *Faster* set how many of the dial's beats go by in a minute, from 80 to 320 in steps of 20. It starts at 240, and is true to one part in a hundred. One tempo serves every piece, *Hear the request* and a draft. It never changes a puzzle, a link, what a shove does, a score, or a voice's pitch.

- A change takes effect at once, and the bar goes on from where it was. No tick is lost or heard twice, and a bell that's ringing rings on. If the page is held up just then, a tick may still come at the old tempo, or be left out.
- It isn't a move. The attempt, the chosen beat, Hold, a hint and the sound's being on or off stay as they were, and so does whatever is being heard. A board's roll, the chord of a win and a held beat's ticks take as long at any tempo.
- The key `-` is Slower, and `+` or `=` is Faster, but not with Ctrl or Cmd. Like the other keys, they act only on a piece that's on stage, so Compose has just the buttons.
- The buttons are always in sight, with the dial's or beside Compose's heading. On a smaller screen they're − and +. At either end, that button is unavailable.
- Each change is saved, and a page reads it only as it opens, so an open tab keeps its own. If what's saved isn't one of these tempos, it's 240. If the browser won't save it, it lasts until a reload. Links don't carry it.

## Composing

*Compose*, in the Program, opens a draft that's copied from the start of the piece on stage, with its title. *Close* drops the draft, and brings that piece back as it was left. A reload, Back, or choosing a piece for this tab or *Compose* in the Program drops it too. Opening a piece in another tab or window leaves this tab as it was, with the Program open, and nothing that another tab does touches the draft. If a bad link has left no piece on stage, the draft is of the one that was there before, or else the first that you haven't won.

- A draft has two to six metronomes and one to four boards. Oak lies under them all, and each other board under two or more neighbors. Any two are side by side, or one is shorter and lies wholly on the other. Woods are named by left end, the longer board first.
- A new metronome goes at the right, on Oak. Removing one shortens the boards under it. A board that's then under just one, or under the same ones as another, goes too.
- The request is unison, or a rhythm on a grid that has a row for each voice with a metronome or a note. The marks come back if you choose unison and then rhythm again. Unison is heard on beat 1.
- A title is a line of up to 30 characters as a reader counts them, so an emoji is one. A pasted line break becomes a space. It also has at most 2,000 bytes, which only a pile of accents reaches, so that any host takes its link. A blank one is "Untitled". On stage it has two lines, or one on a phone, where *About* has it in full.
- What doesn't fit in a title is cut from the end of what was just typed or pasted, never from what was there, and the caret stays after what's kept. An input method's spelling doesn't count until its words are chosen or it's left as it is. If *Play* or *Copy link* is pressed meanwhile, it gets as much of the spelling as fits.
- Hearing a draft turns the sound on, even if it was muted. A stage that would clip with all of it ticking at once, such as six drums, is played a little more softly.
- The verdict is the par, or else the first of these: a voice has more notes than metronomes, or metronomes but no notes; the start already wins; no run of shoves wins. Of several such voices, it names the first in the grid. *Play* and *Copy link* need a par.
- *Find a start* changes only the starting beats, to one that's picked at random from the others with the chosen par. If there's no other it says so, and if there's none it gives the highest par, or the voice at fault. The highest is 0 if no shove can lead to the request. Any edit cancels it, even of the title, and so does choosing another par.
- A link is the page's address with `?c=` and the whole piece, but not its par, which is worked out as it opens. One that's cut short, breaks the limits or has no par gets a message and no puzzle. An address that has `piece=` is never such a link.
- If the browser won't copy a link, it's shown to select, for as long as the draft is the one that it's for. It takes the focus only in answer to *Copy link*, and not then if you've gone to another field meanwhile.
- A score belongs to the voices, boards, start and request, and is apart from those of the sixteen and the encores. After a win, *Next piece* leads to the first piece that you haven't won.
- Each press of a × removes one thing, without asking and with no undo. In *Your pieces*, the second half of a double click is dropped, since another card has come under it.
- *Your pieces* gains a puzzle when you press *Play* or win it. Either puts it first, under that title, and it's listed once. Removing it keeps its score. If it can't be saved, the warning is in the Program.
- A card in *Your pieces* counts its stars by the par that's saved with it, so a damaged par shows the wrong stars there. The score and the piece's real par are unaffected.

## The code

It's all in site/src, apart from the scripts in test/.

| Part | Files |
|-|-|
| The rules, with their claims | swing, stack, goal, game, solver, schedule, tempo, scores |
| The rules of composing | design, composition, verdict, starts, link |
| The puzzles | program, encore, repertoire |
| Sound | voice, synth, speaker |
| Geometry and words | motion, layout, tracks, names, commentary |
| State and input | play, transport, advice, controls, dragging, keys, drafting, shelf |
| Views | app, stage, board, metronome, dial, request, prompter, toolbar, playbill, help, stars, arrow, composer, editors, sketch |

It uses Stet's look, icons, dialog and shortcuts. It leaves out these parts:

- extra/undo, because a game's list of shoves is already its history, and the claims are about that list.
- Toasts, because a hint or a dead end should stay on show until the next move.
- Tooltips, because the controls are labeled in words wherever there's room, and pointing at a handle already shows its effect.
- list_keys, because the handles form a grid of boards and sides, and the arrow keys for it come through shortcuts. The request's grid also has two directions, and the starting beats are plain radio buttons.
- extra/data_table, because the request's grid is rows of checkboxes with nothing to sort or filter, and *Your pieces* are cards like the Program's others.
- A popover for the tempo, because its buttons fit in sight on a phone.
- range_slider, because it would let a board be dragged to places that it can't have. The composer offers just those that it can.
