# Nudge the Metronomes

This is a web page with a puzzle that you can hear. Metronomes stand on boards that roll on other boards, and each ticks on one of the eight beats of a bar. You shove the boards until the clatter becomes the rhythm that you were asked for.

There are sixteen pieces, and then as many encores as you like. You can also compose a piece, and send it to a friend as a link. The page synthesizes all its sound and has no server behind it.

## Running it

The page is written in Stet, whose pages are experimental, and it has been tried only in Chromium. These commands need Node 22.15 or later, and the tests need Chromium too. The scripts in test/ also need Python 3.10 or later, on Linux or macOS.

    stet run --watch       # serves the page at http://127.0.0.1:8080
    stet test              # runs the tests
    stet test --scripts    # also runs the scripts, which use the built page
    stet prove             # proves the claims
    stet release           # writes the site to site/dist, which works from any folder

All the tests together can take twenty minutes. To run one file's, name it, as in `stet test site/src/dial.tests`.

## Winning a piece

1. Open <http://127.0.0.1:8080/?piece=two-bells>. Metronome A ticks on beat 2 and B on beat 4, and the request is "Everyone together, on any beat".
2. Press **3** on the dial. The arrows over the metronomes show that on this beat A swings left and B swings right.
3. Press the arrow at the right end of the Oak board. B was swinging with the shove, so it now ticks a beat sooner. A was swinging against it, so it ticks a beat later.

Both now tick on beat 3, and the page says "Perfect! It can't be done in fewer shoves." The fewest shoves that win a piece are its *par*. *Program* lists the other pieces, and *How to play* lists the keys.

## What is proved, and what is only tested

The proofs cover what the game works out. For every rule, it's only tested that a press or a key reaches the right code, and that the page shows, says and plays the answer. None of [the other rules](#the-other-rules) is proved unless it's named here.

### Shoves and wins

These are proved:

- A shove moves each metronome above its board by exactly one beat, and no other. It goes sooner if it swings with the shove, and later if it doesn't.
- A pendulum swings right on the beat of its tick and the three before, and left on the other four.
- Two that are in step on one board stay in step through any run of shoves, and two that are an odd number of beats apart stay an odd number apart. A pair that's picked to explain a dead end is in step on one board.
- Hesitation costs nothing, since the metronomes' beats follow from the start and the shoves alone. A shove is only a board, a beat and a side.
- Unison is won just when all share a beat, whichever it is. A rhythm is won just when the notes played are the notes asked for. If it's right but early or late, the game can always tell, and by the fewest beats.
- Taking a shove, undoing it and putting it into words never panic, however long the attempt, apart from naming a board or a metronome.

It's only tested that the page makes no shove by itself, that each piece's boards lie wholly on those below, and that the pair is the reason for the dead end. It isn't proved that the rest of the page never panics.

### Pars and hints

These are proved:

- If the solver gives a route, it wins and none is shorter. If it gives none, no route of any length wins.
- Every encore can be won, and its par is the fewest shoves and at least four. It's made without the clock or the device's random numbers, so its link always gives the same puzzle.
- Every draft or link that's accepted can be won in its par and no fewer shoves, however it was made, and its par is at least 1. A verdict that the start already wins, or that no run of shoves does, is true.

These are only tested:

- The sixteen pieces' pars are the solver's, and the pieces keep their addresses, order and pars.
- The first 300 encores, which use every groove, stay the same in every detail. Four encores, up to the largest, start the same on the page.
- A hint or a dead end is the solver's answer for the present position, and the verdict on show is the present draft's.
- A draft or link that can be won is accepted, and a verdict that names a voice is right.
- *Find a start* agrees with the solver on every start of small puzzles.

It isn't proved that the solver or the making of an encore always finishes.

### Sound and tempo

These are proved:

- Each looping tick is scheduled for its own beat and no other, however long it plays, and the schedule and the picture count from the same place in the bar.
- The tick that's worked out for a late metronome to come in on is its very next one.
- The tempo keeps to [its range and steps](#tempo), whatever was saved. The length that's worked out for a bar is true to one part in ten thousand.

All timing in seconds is only tested, and so is the rule that the ticks heard match the positions shown. The tests check that every metronome is scheduled again after each change, and that no lamp lights before its looping tick is heard.

### Scores and saving

These are proved:

- Playing again can't spoil a score. Recording a win keeps the lower count, changes no other piece's score, adds none, and takes away no star. A count earns the stars that [the rules](#scores-and-saved-data) give it.
- Of the whole numbers found in what's saved, each piece gets its lowest that's at least 1, and otherwise no score. No saved text gives a score under 1.
- Unless you've just shoved, nothing is saved but under the names kept for *Your pieces* and the tempo. The code that changes the tempo saves only under the tempo's name.
- Two composed puzzles have the same name for their score just when their voices, boards, start and request are the same.

These are only tested:

- Just the wins are recorded, each with its own piece and count, and two tabs keep each other's.
- The numbers are found in the saved text whatever is beside them, and the next win saves them all again.
- The scores are saved apart from *Your pieces* and the tempo, and listing a piece after a win leaves them alone.
- A composed piece never shares a score with one of the sixteen or an encore, and the order of its edits doesn't matter.

The proofs about what the page loops and saves rely on Stet's model of a page, which is experimental.

### Drafts, titles and links

These are proved:

- Every draft keeps to [the limits on its metronomes and boards](#drafts), and a board can be added just when it still would.
- When typing is cut to fit a title, the text on both sides stays whole, what's kept is the start of the typing, and the caret is worked out to follow that.
- The code in a link reads back as the same title, voices, boards, start and request. Cut short anywhere, it reads as nothing.

It's only tested that the other edits do what they say, that typing is told apart from what was there, and that as much is kept as fits. It's also only tested that the address and the clipboard carry a code whole, and that old links go on working.

Two rules are checked on every call. A title is within its limits whenever one is made, and a link is only read if writing its piece gives the same link again.

## The other rules

### Playing

- Every piece is open from the start. A reload keeps the piece and the scores, but not an unfinished attempt.
- A board can be shoved either way. Left on one beat does the same as right half a bar later.
- A shove takes effect at once. The bar jumps to its beat, waits there without ticking while the board rolls, and goes on.
- A pendulum goes there and back once a bar, and *Hold* stops them all on the chosen beat.
- Any metronome with the right voice may play a note of a rhythm, and spare ones may double up. The page points out a rhythm that's right but early or late, unless it's showing a hint or a dead end.
- Undo and hints are free. A won piece takes no more shoves until it's undone or started over.
- A hint chooses its beat when it comes, unless you've chosen one since asking, and stays on show until the game changes. Its arrow is lit while its beat is chosen. While another is, its beat has a dashed ring and a bulb on the dial.

### Pointer and keys

- You shove a board by pressing the arrow at either end, or by dragging any part of it. Pointing at an arrow, or dragging without letting go, shows what would happen.
- A press or a drag makes at most one shove, and never against the pull. It does nothing if the page misses its release, as it may behind a menu.
- A drag needs 16 px sideways, and does nothing if it's brought back to less. A press on either arrow that has gone that far is a drag. One that never does is a press of that arrow if it's let go there, and otherwise nothing. A finger on an arrow doesn't scroll the page.
- The keys act only on a piece that's on stage, and the letter keys need a Latin layout. The arrow keys step from the board's arrow that has the focus. A key that's held down acts once, except for Undo and the up and down arrows.

### Sound

- Sound starts when you first choose a beat, shove or hold, unless you've muted it. Hearing the request or a draft turns it on even then.
- The metronomes rest while you hear the request, so that what's shown is still what's heard.
- A hidden tab is silent, and hiding it or muting cuts off whatever is still ringing.
- Held pendulums sound just the ticks of each beat that's chosen. Its lamps light at once, so with wireless headphones the ticks come a little after them.
- If the browser holds the sound back, the next press that asks for sound drops what was waiting.
- If the page is held up as it starts a loop, a tick that it's too late for is left out or cut short, and that metronome comes in on its beat in a later bar.
- A stage that would clip with all of it ticking at once, such as six drums, is played a little more softly.

### Tempo

- *Slower* and *Faster* set how many beats go by in a minute, from 80 to 320 in steps of 20. At either end, that button is unavailable. The tempo starts at 240, and is true to one part in a hundred.
- One tempo serves every piece, its request and a draft. It never changes a puzzle, a link, what a shove does, a score or a voice's pitch. A board's roll, the chord of a win and a held beat's ticks take as long at any tempo.
- A change takes effect at once, and the bar goes on from where it was. No tick is lost or heard twice, and a ringing bell rings on. If the page is held up just then, a tick may still come at the old tempo, or be left out.
- A change isn't a move. It doesn't turn the sound on or off, and the attempt, the chosen beat, Hold, a hint and whatever is being heard stay as they were.
- The key `-` is Slower, and `+` or `=` is Faster, but not with Ctrl or Cmd. The buttons are always in sight, with the dial's or beside Compose's heading, and on a smaller screen they're − and +.
- Each change is saved, and a page reads it only as it opens, so an open tab keeps its own. If what's saved isn't one of these tempos, it's 240. If the browser won't save a change, it lasts until a reload.

### Scores and saved data

- A win in par earns three stars, one within two more shoves earns two, and any other earns one.
- Only your best scores, your own pieces and the tempo are saved, and only in your browser. The page expects to have its site to itself, so it uses the plain names "scores", "tempo", and "piece/" with a piece's id.
- A saved count that isn't a whole number of at least 1, or is too large for 64 bits, is no score and costs no other piece its own. Text that isn't scores at all gives none, and the next win moves it to "scores.unread".

### Drafts

- *Compose*, in the Program, opens a draft that's copied from the start of the piece on stage, with its title. If a bad link has left none on stage, the draft is of the one that was there before, or else the first that you haven't won.
- *Close* drops the draft, and brings that piece back as it was left. A reload, Back, choosing a piece for this tab or pressing *Compose* again drops it too.
- Opening a piece in another tab or window leaves this tab as it was, with the Program open. Nothing that another tab does touches the draft.
- A draft has two to six metronomes and one to four boards. Oak lies under them all, and each other board under two or more neighbors. Any two boards are side by side, or one is shorter and lies wholly on the other. Woods are named by left end, the longer board first.
- A new metronome goes at the right, on Oak. Removing one shortens the boards under it. A board that's then under just one, or under the same ones as another, goes too. Each press of a × removes one thing, without asking and with no undo.
- The request is unison, which is heard on beat 1, or a rhythm on a grid. The grid has a row for each voice with a metronome or a note, and its marks come back if you choose unison and then rhythm again.
- The verdict is the par, which *Play* and *Copy link* need, or else the first fault that applies. The first is a voice with more notes than metronomes, or with metronomes but no notes, and of several it names the first in the grid. The second is that the start already wins, and the third that no run of shoves does.
- *Find a start* changes only the starting beats, to a start that's picked at random from the others with the chosen par. If there's no other it says so, and if there's none it gives the highest par, or the voice at fault. The highest is 0 if no shove can lead to the request. Any edit cancels the search, even of the title, and so does choosing another par.

### Titles

- A title is one line of up to 30 characters as a reader counts them, so an emoji is one. It also has at most 2,000 bytes, which only a pile of accents reaches, so that any host takes its link.
- A pasted line break becomes a space, and a blank title is "Untitled". On stage a title has two lines, or one on a phone, where *About* has it in full.
- What doesn't fit is cut from the end of what was just typed or pasted, and the caret stays after what's kept.
- An input method's spelling doesn't count until its words are chosen or it's left as it is. If *Play* or *Copy link* is pressed meanwhile, the title gets as much of the spelling as fits.

### Links and Your pieces

- A link is the page's address with `?c=` and the whole piece, but not its par, which is worked out as it opens. An address that has `piece=` is never such a link.
- A link that's cut short, breaks the limits or has no par gets a message and no puzzle.
- If the browser won't copy a link, it's shown to select, for as long as the draft is the one that it's for. It takes the focus only in answer to *Copy link*, and not then if you've gone to another field meanwhile.
- After a composed piece is won, *Next piece* leads to the first piece that you haven't won.
- *Your pieces* gains a puzzle when you press *Play* or win it. Either puts it first, under that title, and it's listed once. If it can't be saved, the warning is in the Program.
- A card's × removes it, without asking and with no undo, and its score is kept. A double click removes just one, since another card has come under its second half.
- A card there counts its stars by the par that's saved with it, so a damaged par shows the wrong stars on the card. The score and the par on stage are unaffected.

### Screens

- In a window of at least 360x640 or 800x390, the request, the stage, the dial, the prompter, the count and the buttons are all in sight at once. Each arrow and beat is at least 24 px both ways to press. These sizes are for the browser's usual text size, and a smaller window may scroll.
- Where a piece's remark or the dial's legend doesn't fit, *About* shows them.
- In a high-contrast theme, a marked cell in Compose and the open piece's card are filled, and the focus is a ring. The beat that's being heard has a line above and below its number.

## The code

The page is in site/src. The top of repertoire.stet says how the types that describe a piece relate.

| Part | Files |
|-|-|
| The rules, with their claims | swing, stack, goal, game, solver, schedule, tempo, scores |
| The rules of composing | design, composition, verdict, starts, link |
| The puzzles | program, encore, repertoire |
| What's open and what's saved | address, play, advice, drafting, shelf, saved_tempo |
| Time and what's heard | transport, hearing, jolt, effects, volume, visibility |
| Making the sound | voice, synth, speaker |
| Input | controls, dragging, keys |
| Geometry and words | motion, pose, layout, tracks, names, commentary |
| Running slow work | background |
| Views | app, stage, board, metronome, dial, request, prompter, toolbar, playbill, help, stars, arrow, composer, editors, sketch |

A view's styles are beside it, and the shared colors and styles are in site/style.css. The page uses Stet's look, icons, dialog and shortcuts, and leaves out these parts:

- extra/undo isn't needed, because a game's list of shoves is already its history, and the claims are about that list.
- Toasts would fade, and a hint or a dead end should stay on show until the next move.
- Tooltips would add little, because controls are labeled wherever there's room, and pointing at an arrow shows its effect.
- list_keys goes one way, but the boards' arrows and the request's notes form grids. The starting beats are plain radio buttons.
- extra/data_table has nothing to sort or filter here, since the grid is checkboxes and *Your pieces* are cards.
- The tempo needs no popover, because its buttons fit in sight on a phone.
- range_slider would let a board be dragged to places that it can't have.

## The tests

A file's tests are beside it, and the steps that they share are in site/src/helpers. Several make random runs of moves. The main one is play.tests, which compares what's shown, and what a fake speaker is told to loop, with a plain model. Others do so for hints (advice), arrow keys (keys), drags (dragging), verdicts (drafting) and damaged scores (scores).

The scripts in test/ use the built page in Chromium. Each runs all its functions whose names start with `test_`, and what they share is in test/support.

- listen.py records the real Web Audio, rendered offline. Each bell has to sound within 8 ms of its lamp and of the dial's hand, also with the delay of wireless headphones. The drum, the clap and the wood block are compared with the hand alone, in one request at 240.
- hold_up.py records with the page held up for up to 2.5 s, around each call of Web Audio that starts a loop.
- pace.py records the bells at all thirteen tempos and through random changes, also while the page is held up. It checks two bells' pitches closely at four tempos.
- look.py plays every piece, an encore of each groove and stack, and three of the largest composed pieces, on three small touch screens and random larger ones. Nothing may be covered, cut off or too small, and each voice's pendulum has to stay clear in a picture of its tick.
- contrast.py reads pictures of a dark and a light high-contrast theme, in which whatever is on has to look marked.
- handle.py drags the boards with each mouse button, and plays an attempt of 10,000 shoves.
- compose.py composes the largest piece, and reaches each of Compose's controls at eight sizes.
- title.py types, pastes and spells at random places in a title, and compares the field with a plain list.
- copy_link.py refuses the page its clipboard, and watches the focus while edits are made and taken back.
- other_tabs.py clicks each of the Program's links with each key that can be held, and opens real tabs and windows.
- no_workers.py checks that hints, verdicts, starts and links still come in a browser that has no workers.

The sound device's clock is simulated, and nothing judges how good the page sounds. The input method and the themes are Chromium's emulations, the fonts are only those of the machine that runs the scripts, and Cmd-click hasn't been tried on a Mac.
